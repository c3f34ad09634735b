# Where the Rejects Cluster
A full-screen terminal program that drills into parts inspection records.

    stet build -o tmp/rejects
    tmp/rejects FILE.csv
