#!/usr/bin/env python3
"""Takes sites of the largest size through a rollout and back, on the built server.

SITES sets how many. PROGRAM and PORT say what to run, and where.
"""
import os
import tempfile

from api import call, serving, slowest
from team import Team

SITES = int(os.environ.get("SITES", 12))
GROUPS, ITEMS, OWN_ITEMS = 1000, 5200, 13300


def standard(group, color):
    config = {f"{group}{i}": {"color": color, **{f"s{j}": j for j in range(9)}} for i in range(GROUPS)}
    return config | {"menu": [{"id": f"item{i}", "n": i} for i in range(ITEMS)]}


def customized(config):
    """Changes every color, deletes every tenth item, and adds many more."""
    groups = {name: group | {"color": "red"} for name, group in config.items() if name != "menu"}
    menu = [item for item in config["menu"] if item["n"] % 10]
    return groups | {"menu": menu + [{"id": f"own{i}", "n": 1} for i in range(OWN_ITEMS)]}


def roll_out(first, second):
    team = Team(first, SITES, customized(first))
    team.submit(second, renames=[{"from": f"old{i}", "to": f"new{i}"} for i in range(GROUPS)])
    [groups] = team.conflict_pages()
    assert len(groups) == GROUPS and all(group["sites"] == team.names for group in groups)
    team.keep_site(groups)

    team.approve()
    assert all(site["status"] == "approved" for site in call(team.eve, "GET", "/rollouts/2")["sites"])
    team.commit()
    return team


def roll_back(team, first, second):
    for name in team.names[:100]:
        assert team.site(name)["config"] == customized(second)
        team.edit(name, customized(second) | {"later": 1})

    team.reverse()
    assert team.site(team.names[0])["config"] == customized(first) | {"later": 1}
    assert len(call(team.eve, "GET", "/sites")["sites"]) == SITES
    assert call(team.eve, "GET", "/waves")["waves"][0]["reversal"]


standards = standard("old", "blue"), standard("new", "navy")
with tempfile.TemporaryDirectory() as data:
    with serving(data):
        team = roll_out(*standards)

    # The server has been killed, so this runs on what it saved.
    with serving(data):
        roll_back(team, *standards)

for key, (seconds, size) in slowest.items():
    print(f"{seconds:7.2f} s {size:7} bytes  {key}")
