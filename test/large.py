#!/usr/bin/env python3
# Plans three years of a daily show that's oversold, and judges the saved file by the spec's words.
import collections
import datetime
import os
import random
import subprocess

rng = random.Random(1)
dates = [datetime.date(2027, 1, 1) + datetime.timedelta(day) for day in range(1096)]
Contract = collections.namedtuple("Contract", "category reads per_episode per_month")
contracts = {
    f"S{n}": Contract(n % 3, rng.randint(5, 100), rng.randint(1, 2), rng.randint(1, 8))
    for n in range(60)
}

with open("episodes.csv", "w") as file:
    file.write("episode,date\n")
    file.writelines(f"E{n},{date}\n" for n, date in enumerate(dates))
with open("contracts.csv", "w") as file:
    file.write("sponsor,category,reads,per_episode,per_month\n")
    file.writelines(f"{name},{','.join(map(str, terms))}\n" for name, terms in contracts.items())

subprocess.run(
    [os.environ["PROGRAM"], "episodes.csv", "contracts.csv", "plan.txt"],
    env={**os.environ, "VISUAL": "true"},
    stdin=subprocess.DEVNULL,
    stdout=subprocess.DEVNULL,
    check=True,
)

with open("plan.txt") as file:
    rows = [[cell.strip() for cell in line.split("|")[1:-1]] for line in file if line[0] == "|"][1:]
assert [row[1] for row in rows] == [str(date) for date in dates]
lineups = [[name for name in row[2:] if name] for row in rows]

for lineup, following in zip(lineups, lineups[1:] + [[]]):
    for name in lineup:
        assert lineup.count(name) <= contracts[name].per_episode
        for other in lineup + following:
            assert other == name or contracts[other].category != contracts[name].category

for name, contract in contracts.items():
    months = [(d.year, d.month) for d, lineup in zip(dates, lineups) for s in lineup if s == name]
    assert 0 < len(months) <= contract.reads
    assert max(collections.Counter(months).values()) <= contract.per_month

# The planner has to beat the easy way to separate competitors, which is to skip every other episode.
assert sum(map(len, lineups)) > 3 * len(dates) / 2
