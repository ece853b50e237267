#!/usr/bin/env python3
"""Builds up the costliest data that valid requests can, and checks that the built server still works."""
from api import call, run_each
from team import Team


def buried(items):
    """Gives the items the longest paths that they can have."""
    for _ in range(31):
        items = {"k" * 200: items}
    return items


def deletions_dont_pile_up():
    team = Team({"color": "blue"}, 1)
    [name] = team.names
    for turn in range(8):
        # Each edit deletes the last one's items, whose paths take 6 MB.
        config = buried([{"id": f"{turn}-{i}"} for i in range(1000)])
        team.edit(name, config, status=200 if turn < 2 else 409)

    remembered = sum(map(len, team.site(name)["deleted_items"]))
    assert remembered <= 8 << 20, remembered
    team.edit(name, {"color": "blue"}, forget_deleted=True)
    assert team.site(name)["deleted_items"] == []


def settings_share_the_limit():
    team = Team({"color": "blue"}, 1)
    [name] = team.names
    team.edit(name, buried([{"id": f"{i}"} for i in range(1000)]))
    team.edit(name, buried({f"{i}": 1 for i in range(1000)}))
    assert team.edit(name, {}, status=409)["error"] == "too_many_deleted"

    # The paths of these settings wouldn't fit in a request's memory.
    team.edit(name, buried({f"{i:x}": 1 for i in range(57000)}), forget_deleted=True)
    assert team.edit(name, {}, status=409)["error"] == "too_many_deleted"
    team.edit(name, {}, forget_deleted=True)
    assert team.site(name)["deleted_settings"] == ["color"]


def one_site_doesnt_break_a_rollout():
    team = Team({"color": "blue"}, 1)
    [name] = team.names
    items = [{"id": f"{i:x}"} for i in range(36000)]
    team.edit(name, {"menu": items})
    team.edit(name, buried(items))
    team.submit({"color": "navy"})
    call(team.eve, "GET", "/rollouts/2/conflicts")


def a_wave_holds_many_deletions():
    menus = {"main": [{"id": f"item{i}"} for i in range(13000)]}
    team = Team({"color": "blue", "menus": menus}, 100)
    for name in team.names:
        team.edit(name, {"color": "blue", "menus": {"main": []}})

    team.submit({"color": "navy", "menus": menus})
    team.roll_out()
    team.reverse()
    assert len(team.site(team.names[0])["deleted_items"]) == 13000


def the_largest_conflicts_can_be_listed():
    team = Team({"css": "a" * 250_000}, 200)
    for name in team.names:
        team.edit(name, {"css": name + "c" * 500_000})

    team.submit({"css": "b" * 250_000})
    listed = [name for page in team.conflict_pages(limit=200) for group in page for name in group["sites"]]
    assert sorted(listed) == team.names


def the_largest_conflicts_dont_stop_a_reversal():
    team = Team({"css": "a" * 250_000}, 100)
    team.submit({"css": "b" * 250_000})
    team.roll_out()
    for name in team.names:
        team.edit(name, {"css": name + "c" * 500_000})

    decisions = {}
    while len(decisions) < 100:
        refusal = team.reverse(decisions, status=409)
        assert refusal["conflicts"]
        decisions |= {group["id"]: "keep_site" for group in refusal["conflicts"]}

    team.reverse(decisions)


run_each(
    deletions_dont_pile_up,
    settings_share_the_limit,
    one_site_doesnt_break_a_rollout,
    a_wave_holds_many_deletions,
    the_largest_conflicts_can_be_listed,
    the_largest_conflicts_dont_stop_a_reversal,
)
