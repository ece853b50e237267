#!/usr/bin/env python3
"""Reverses the largest sites and tries them again, where every renamed path is also used for something new."""
from api import run_each
from round_trips import edit_each, items, roll_out_keeping_sites, set_up


def there_and_back_and_there_again(first, second, renames, edited):
    """Each site also has the most items of its own. It has to end up as it was `edited`."""
    own = {"own": items("o", range(20000))}
    team = set_up(first, second, renames, first | own)
    assert roll_out_keeping_sites(team) == 0
    edit_each(team, second | own, edited | own)
    decisions = {}
    while asked := team.reverse(decisions, status=(200, 409)).get("conflicts"):
        decisions |= {group["id"]: "keep_site" for group in asked}

    roll_out_keeping_sites(team)
    assert by_id(team.site(team.names[0])["config"]) == by_id(edited | own)


def by_id(config):
    return {name: {item["id"]: item for item in v} if isinstance(v, list) else v for name, v in config.items()}


def every_old_name_is_used_again():
    def settings(prefix, value, start=0):
        return {f"{prefix}{i}": value for i in range(start, 4500)}

    renames = [{"from": name, "to": "b" + name[1:]} for name in settings("a", 1)]

    # The client deletes both of the first 2,000.
    second, edited = settings("a", 2) | settings("b", 1), settings("a", 3, 2000) | settings("b", 1, 2000)
    there_and_back_and_there_again(settings("a", 1), second, renames, edited)


def every_old_id_is_used_again():
    renames = [{"from": f"m[a{i}]", "to": f"m[b{i}]"} for i in range(3200)]
    first, renamed = items("a", range(3200), u=1), items("b", range(3200), u=1)
    second, edited = renamed + items("a", range(3200), u=2), renamed + items("a", range(0, 3200, 2), u=3)
    there_and_back_and_there_again({"m": first}, {"m": second}, renames, {"m": edited})


def every_old_field_is_used_again():
    first, second = items("a", range(8000), u=1), items("a", range(8000), h=1, u=2)
    edited = items("a", range(4000), h=1, u=3) + items("a", range(4000, 8000))
    there_and_back_and_there_again({"m": first}, {"m": second}, [{"in": "m", "from": "u", "to": "h"}], {"m": edited})


run_each(
    every_old_name_is_used_again,
    every_old_id_is_used_again,
    every_old_field_is_used_again,
)
