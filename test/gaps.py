"""A file of 200,000 made-up records, with 120 dates, 100,000 different gaps and 8 cavities.

A slice is a list of steps, each of which is (column, bound, value). A plain value's bound is None."""
import datetime
import json
import pathlib

ARGUMENTS = ["gaps.csv", "--ordered", "date", "--ordered", "gap"]


def save_records(draw):
    """Returns the records too. Cavity 7 is bad from 2026-10-19."""
    records = []
    for number in range(200_000):
        date = str(datetime.date(2026, 8, 1) + datetime.timedelta(draw.randrange(120)))
        cavity = draw.randint(1, 8)
        risk = 0.09 if cavity == 7 and date >= "2026-10-19" else 0.013
        result = "fail" if draw.random() < risk else "pass"
        records.append({"date": date, "gap": number // 2 / 1000, "cavity": cavity, "result": result})
    draw.shuffle(records)
    lines = [",".join(map(str, record.values())) + "\n" for record in records]
    pathlib.Path("gaps.csv").write_text("date,gap,cavity,result\n" + "".join(lines))
    return records


def save_bookmarks(slices):
    saved = [
        {"conditions": [{"column": column, "value": str(value), "bound": bound} for column, bound, value in steps]}
        for steps in slices
    ]
    pathlib.Path("gaps.csv.bookmarks.json").write_text(json.dumps({"bookmarks": saved}))


def counts(records, steps):
    """A slice's rejects/inspected."""
    inside = records
    for column, bound, value in steps:
        if bound is None:
            inside = [record for record in inside if record[column] == value]
        else:
            inside = [record for record in inside if (record[column] < value) == (bound == "below")]
    return f"{sum(record['result'] == 'fail' for record in inside)}/{len(inside)}"
