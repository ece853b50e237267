#!/usr/bin/env python3
"""Takes sites of the largest size through a rollout and back, on the built server.

SITES sets how many. PROGRAM and PORT say what to run, and where.
"""
import os
import tempfile

from api import PASSWORD, call, log_in, serving, slowest

SITES = int(os.environ.get("SITES", 12))
GROUPS, ITEMS, OWN_ITEMS = 1000, 5200, 13300


def standard(group, color):
    config = {f"{group}{i}": {"color": color, **{f"s{j}": j for j in range(9)}} for i in range(GROUPS)}
    return config | {"menu": [{"id": f"item{i}", "n": i} for i in range(ITEMS)]}


def customized(config):
    """Changes every color, deletes every tenth item, and adds many more."""
    groups = {name: group | {"color": "red"} for name, group in config.items() if name != "menu"}
    menu = [item for item in config["menu"] if item["n"] % 10]
    return groups | {"menu": menu + [{"id": f"own{i}", "n": 1} for i in range(OWN_ITEMS)]}


def roll_out(names, first, second):
    eve = log_in("eve")
    lead = call(eve, "POST", "/members", body={"name": "ann", "password": PASSWORD, "role": "lead"}, status=201)
    ann = log_in("ann")
    call(eve, "POST", "/standards", body={"config": first}, status=201)
    for name in names:
        site = {"name": name, "lead": lead["id"], "version": 1, "config": customized(first)}
        call(eve, "POST", "/sites", body=site, status=201)

    renames = [{"from": f"old{i}", "to": f"new{i}"} for i in range(GROUPS)]
    call(eve, "POST", "/standards", body={"follows": 1, "config": second, "renames": renames}, status=201)
    groups = call(eve, "GET", "/rollouts/2/conflicts?limit=1000")["conflicts"]
    assert len(groups) == GROUPS and all(group["sites"] == names for group in groups)
    decisions = {group["id"]: "keep_site" for group in groups}
    call(eve, "POST", "/rollouts/2/decisions", body={"decisions": decisions}, status=204)

    for name in names:
        seen = {"fingerprint": call(ann, "GET", "/rollouts/2/sites/{}", name)["fingerprint"]}
        call(ann, "PUT", "/rollouts/2/sites/{}/approval", name, body=seen, status=204)

    assert all(site["status"] == "approved" for site in call(eve, "GET", "/rollouts/2")["sites"])
    for at in range(0, len(names), 100):
        call(eve, "POST", "/rollouts/2/waves", body={"sites": names[at : at + 100]}, status=201)


def roll_back(names, first, second):
    eve = log_in("eve")
    for name in names[:100]:
        site = call(eve, "GET", "/sites/{}", name)
        assert site["config"] == customized(second)
        edit = {"revision": site["revision"], "config": site["config"] | {"later": 1}}
        call(eve, "PUT", "/sites/{}/config", name, body=edit)

    call(eve, "POST", "/waves/1/reversal", body={})
    assert call(eve, "GET", "/sites/{}", names[0])["config"] == customized(first) | {"later": 1}
    assert len(call(eve, "GET", "/sites")["sites"]) == len(names)
    assert call(eve, "GET", "/waves")["waves"][0]["reversal"]


with tempfile.TemporaryDirectory() as data:
    for stage in [roll_out, roll_back]:  # The server is killed between them.
        with serving(data):
            stage([f"site-{i:03}" for i in range(SITES)], standard("old", "blue"), standard("new", "navy"))

for key, (seconds, size) in slowest.items():
    print(f"{seconds:7.2f} s {size:7} bytes  {key}")
