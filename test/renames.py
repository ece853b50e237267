#!/usr/bin/env python3
"""Takes the largest sites through the most renames of items and fields, and back, on the built server."""
from api import run_each
from round_trips import items, there_and_back


def every_item_gets_a_new_id():
    renames = [{"from": f"m[a{i}]", "to": f"m[b{i}]"} for i in range(5200)]
    first, second, own = items("a", range(5200)), items("b", range(5200)), items("o", range(28000))
    there_and_back({"m": first}, {"m": second}, renames, {"m": own + first[::-1]}, {"m": own + second[::-1]})


def every_item_is_kept_from_another_list():
    renames = [{"from": f"m[a{i}]", "to": f"f[b{i}]"} for i in range(5200)]
    first, second = items("a", range(5200)), items("b", range(5200))
    site = {"m": items("o", range(28000)) + first[::-1], "f": []}
    there_and_back({"m": first, "f": []}, {"m": [], "f": second}, renames, site, site, conflicts=5200)


def each_item_is_in_the_way_of_the_next():
    """The renames are tried again for each of these, so the time grows with the square of `count`."""
    count = 200
    renames = [{"from": f"m[a{i}]", "to": f"m[a{i + 1}]"} for i in range(count)]
    site = {"m": items("a", range(count + 1))}
    there_and_back({"m": site["m"][:-1]}, {"m": site["m"][1:]}, renames, site, site, conflicts=count)


def every_item_has_the_field():
    def menu(field, own):
        return {"m": items("a", range(11000), **{field: 1}) + items("o", range(own), **{field: 2})}

    there_and_back(menu("u", 0), menu("h", 0), [{"in": "m", "from": "u", "to": "h"}], menu("u", 12500), menu("h", 12500))


def the_items_have_the_longest_paths():
    """Few are renamed, since a preview lists the whole path of each change."""

    def standard(field):
        return {"g": {"m": items("a", [0], **{field: 1})}}

    def site(field):
        own = items("o", range(2000), **{field: 1}) + items("p", range(22000), h=1)
        for _ in range(28):
            own = {"k" * 200: own}
        return {"g": standard(field)["g"] | {"own": own}}

    there_and_back(standard("u"), standard("h"), [{"in": "g", "from": "u", "to": "h"}], site("u"), site("h"))


def every_list_has_its_own_rename():
    def lists(field, count):
        return {f"m{i}": items("a", range(count), **{field: 1}) for i in range(4000)}

    renames = [{"in": f"m{i}", "from": "u", "to": "h"} for i in range(4000)]
    there_and_back(lists("u", 1), lists("h", 1), renames, lists("u", 6), lists("h", 6))


run_each(
    every_item_gets_a_new_id,
    every_item_is_kept_from_another_list,
    each_item_is_in_the_way_of_the_next,
    every_item_has_the_field,
    the_items_have_the_longest_paths,
    every_list_has_its_own_rename,
)
