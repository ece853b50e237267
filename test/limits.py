#!/usr/bin/env python3
"""Builds up the costliest data that valid requests can, and checks that the built server still works."""
import tempfile

from api import PASSWORD, call, log_in, serving


class Team:
    """Eve is the engineer, and Ann leads `count` plain copies of `standard`."""

    def __init__(self, standard, count):
        self.eve = log_in("eve")
        member = {"name": "ann", "password": PASSWORD, "role": "lead"}
        lead = call(self.eve, "POST", "/members", body=member, status=201)["id"]
        self.ann, self.version = log_in("ann"), None
        self.submit(standard)
        self.names = [f"site-{i:03}" for i in range(count)]
        for name in self.names:
            call(self.eve, "POST", "/sites", body={"name": name, "lead": lead, "version": 1}, status=201)

    def submit(self, config):
        body = {"follows": self.version, "config": config}
        self.version = call(self.eve, "POST", "/standards", body=body, status=201)["version"]

    def edit(self, name, config, status=200, **more):
        [site] = [site for site in call(self.ann, "GET", "/sites")["sites"] if site["name"] == name]
        body = {"revision": site["revision"], "config": config, **more}
        return call(self.ann, "PUT", "/sites/{}/config", name, body=body, status=status)


def buried(items):
    """Gives the items the longest paths that they can have."""
    for _ in range(31):
        items = {"k" * 200: items}
    return items


def deletions_dont_pile_up():
    team = Team({"color": "blue"}, 1)
    [name] = team.names
    for turn in range(8):
        # Each edit deletes the last one's items, whose paths take 6 MB.
        config = buried([{"id": f"{turn}-{i}"} for i in range(1000)])
        team.edit(name, config, status=200 if turn < 2 else 409)

    remembered = sum(map(len, call(team.ann, "GET", "/sites/{}", name)["deleted_items"]))
    assert remembered <= 8 << 20, remembered
    team.edit(name, {"color": "blue"}, forget_deleted=True)
    assert call(team.ann, "GET", "/sites/{}", name)["deleted_items"] == []


def one_site_doesnt_break_a_rollout():
    team = Team({"color": "blue"}, 1)
    [name] = team.names
    items = [{"id": f"{i:x}"} for i in range(36000)]
    team.edit(name, {"menu": items})
    team.edit(name, buried(items))
    team.submit({"color": "navy"})
    call(team.eve, "GET", "/rollouts/2/conflicts")


for check in [
    deletions_dont_pile_up,
    one_site_doesnt_break_a_rollout,
]:
    with tempfile.TemporaryDirectory() as data, serving(data):
        check()
