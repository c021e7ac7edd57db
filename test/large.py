#!/usr/bin/env python3
"""Runs a busy month through the built program, once in weekly runs and once in a single late one.

Its arguments are how many numbers and how many requests to use.
"""
import collections, csv, datetime, glob, json, os, subprocess, sys, time

number_count, request_count = map(int, sys.argv[1:] or [1_000_000, 50_000])
weekdays = ["mon", "tue", "wed", "thu", "fri"]
capacity = request_count // 25  # It takes over 50 windows to move them all, so there's a backlog.
start = datetime.datetime(2025, 3, 10, tzinfo=datetime.timezone.utc)
dates = {}  # The latest that each case has asked for.
added = []  # The numbers that corrections have added.
rules = {
    "time_zone": "Europe/Berlin",
    "working_hours": [{"days": weekdays, "from": "09:00", "to": "17:00"}],
    "carriers": ["blue", "red"],
    "answer_hours": 8,
    "correction_hours": 16,
    "silence": "approve",
    "objections": {"incomplete": "pause"},
    "windows": [{"days": weekdays, "at": "20:00", "capacity": capacity}],
}


def number(index):
    return f"+{49_300_000_000 + index}"


def day(days):
    return (start + datetime.timedelta(days=days)).isoformat()


def date(days):
    return day(days)[:10]


def portclock(*arguments):
    began = time.monotonic()
    subprocess.run([os.environ["PROGRAM"], *arguments], check=True)
    print(f"{time.monotonic() - began:5.1f} s:", *arguments)


def write_inputs():
    with open("numbers.csv", "w") as file:
        file.writelines(f"{number(index)},red\n" for index in range(number_count))
    weeks = [[] for _ in range(4)]
    for index in range(request_count):
        days = 28 * index / request_count
        common = {"id": str(index), "received": day(days)}
        pair = [number(2 * index), number(2 * index + 1)]
        week = weeks[int(days) // 7]
        week.append({**common, "from": "blue", "type": "request", "numbers": pair})
        if index % 5 == 0:
            week[-1]["not_before"] = dates[f"blue/{index}"] = date(days + index % 31)
        if index % 7 == 0:
            added.append(number(2 * request_count + index))
            week.append({**common, "from": "red", "id": f"o{index}", "type": "objection",
                         "case": f"blue/{index}", "reason": "incomplete"})
            week.append({**common, "from": "blue", "id": f"c{index}", "type": "correction",
                         "case": f"blue/{index}", "add_numbers": added[-1:]})
        if index % 2:
            week.append({**common, "from": "red", "type": "approval", "case": f"blue/{index}"})
        if index % 3 == 0:
            dates[f"blue/{index}"] = date(days + index % 29)
            week.append({**common, "from": "blue", "id": f"r{index}", "type": "reschedule",
                         "case": f"blue/{index}", "not_before": dates[f"blue/{index}"]})
    for index, week in enumerate(weeks):
        with open(f"week{index}", "w") as file:
            file.writelines(json.dumps(message) + "\n" for message in week)


def lines(pattern, header=False):
    return [line for path in sorted(glob.glob(pattern)) for line in list(open(path))[header:]]


write_inputs()
for registry in ["weekly", "late"]:
    os.mkdir(registry)
    with open(f"{registry}/rules.json", "w") as file:
        json.dump(rules, file)
    portclock("allocate", registry, "numbers.csv")
for week in range(4):
    portclock("run", "weekly", f"week{week}", "--until", day(7 * week + 7))
portclock("run", "weekly", "--until", day(120))
portclock("run", "late", "week3", "week2", "week1", "week0", "--until", day(120))

assert lines("weekly/notices/*/*") == lines("late/notices/*/*")
assert len(lines("weekly/missed/red.csv", header=True)) == request_count // 2
transfers = lines("weekly/transfers/*", header=True)
assert transfers == lines("late/transfers/*", header=True)
rows = list(csv.reader(transfers))
moved = {row[2] for row in rows if row[5] == "completed"}
assert len(moved) == len(rows) == 2 * request_count + len(added) and moved.issuperset(added)
assert max(collections.Counter(row[0] for row in rows).values()) == capacity
assert all(row[0][:10] >= dates[row[1]] for row in rows if row[1] in dates)
