#!/usr/bin/env python3
"""Takes the largest sites through the most renames and `client_owned` paths, and back, on the built server.

SITES sets how many, up to 100. PROGRAM and PORT say what to run, and where.
"""
import os
import tempfile
import time

from api import PASSWORD, call, log_in, serving

SITES = int(os.environ.get("SITES", 1))
NAMES = [f"site-{i:03}" for i in range(SITES)]


def set_up(first, second, renames, site, owned=()):
    eve = log_in("eve")
    lead = call(eve, "POST", "/members", body={"name": "ann", "password": PASSWORD, "role": "lead"}, status=201)
    call(eve, "POST", "/standards", body={"config": first}, status=201)
    for name in NAMES:
        call(eve, "POST", "/sites", body={"name": name, "lead": lead["id"], "version": 1, "config": site}, status=201)

    sent = {"config": second, "renames": renames, "client_owned": list(owned)}
    call(eve, "POST", "/standards", body=sent | {"follows": 1}, status=201)
    assert call(eve, "GET", "/standards/2") == sent | {"version": 2}
    return eve, log_in("ann")


def commit(eve, ann):
    """Keeps the site's side of each open conflict, and returns how many there were."""
    page, decided = {"next": ""}, 0
    while "next" in page:
        page = call(eve, "GET", "/rollouts/2/conflicts?limit=1000&from={}", page["next"])
        decisions = {group["id"]: "keep_site" for group in page["conflicts"] if "choice" not in group}
        call(eve, "POST", "/rollouts/2/decisions", body={"decisions": decisions}, status=204)
        decided += len(decisions)

    for name in NAMES:
        seen = {"fingerprint": call(ann, "GET", "/rollouts/2/sites/{}", name)["fingerprint"]}
        call(ann, "PUT", "/rollouts/2/sites/{}/approval", name, body=seen, status=204)

    call(eve, "POST", "/rollouts/2/waves", body={"sites": NAMES}, status=201)
    return decided


def edit(ann, expected, edited):
    for name in NAMES:
        now = call(ann, "GET", "/sites/{}", name)
        assert now["config"] == expected
        call(ann, "PUT", "/sites/{}/config", name, body={"revision": now["revision"], "config": edited})


def there_and_back(first, second, renames, site, expected, conflicts=0, owned=()):
    """Edits each site before its wave is reversed."""
    eve, ann = set_up(first, second, renames, site, owned)
    assert commit(eve, ann) == conflicts
    edit(ann, expected, expected | {"later": 1})
    call(eve, "POST", "/waves/1/reversal", body={})
    assert call(ann, "GET", "/sites/{}", NAMES[0])["config"] == site | {"later": 1}


def there_and_back_and_there_again(first, second, renames, edited):
    """Each site also has the most items of its own. It has to end up as it was `edited`."""
    own = {"own": items("o", range(20000))}
    eve, ann = set_up(first, second, renames, first | own)
    assert commit(eve, ann) == 0
    edit(ann, second | own, edited | own)
    decisions = {}
    while asked := call(eve, "POST", "/waves/1/reversal", body={"decisions": decisions}, status=(200, 409)).get("conflicts"):
        decisions |= {group["id"]: "keep_site" for group in asked}

    commit(eve, ann)
    assert by_id(call(ann, "GET", "/sites/{}", NAMES[0])["config"]) == by_id(edited | own)


def by_id(config):
    return {name: {item["id"]: item for item in v} if isinstance(v, list) else v for name, v in config.items()}


def items(prefix, numbers, **fields):
    return [{"id": f"{prefix}{i}", **fields} for i in numbers]


def every_item_gets_a_new_id():
    renames = [{"from": f"m[a{i}]", "to": f"m[b{i}]"} for i in range(5200)]
    first, second, own = items("a", range(5200)), items("b", range(5200)), items("o", range(28000))
    there_and_back({"m": first}, {"m": second}, renames, {"m": own + first[::-1]}, {"m": own + second[::-1]})


def every_item_is_kept_from_another_list():
    renames = [{"from": f"m[a{i}]", "to": f"f[b{i}]"} for i in range(5200)]
    first, second = items("a", range(5200)), items("b", range(5200))
    site = {"m": items("o", range(28000)) + first[::-1], "f": []}
    there_and_back({"m": first, "f": []}, {"m": [], "f": second}, renames, site, site, conflicts=5200)


def every_kept_item_is_the_clients_own():
    renames = [{"from": f"m[a{i}]", "to": f"f[b{i}]"} for i in range(5200)]
    first, second = items("a", range(5200)), items("b", range(5200))
    site = {"m": items("o", range(28000)) + first[::-1], "f": []}
    there_and_back({"m": first, "f": []}, {"m": [], "f": second}, renames, site, site, owned=["f"])


def every_setting_is_the_clients_own():
    def settings(value):
        return {f"{i:x}": value for i in range(15000)}

    site = settings(3) | {"own": items("o", range(24000))}
    there_and_back(settings(1), settings(2), [], site, site, owned=settings(2))


def one_path_is_listed_the_most_times():
    there_and_back({"c": 1}, {"c": 2}, [], {"c": 3}, {"c": 3}, owned=["c"] * 65000)


def the_clients_own_settings_have_the_longest_paths():
    def buried(value):
        config = {f"{i}": value for i in range(2000)}
        for _ in range(31):
            config = {"k" * 200: config}
        return config

    there_and_back(buried(1), buried(2), [], buried(3), buried(3), owned=[".".join(["k" * 200] * 31)])


def each_item_is_in_the_way_of_the_next():
    """The renames are tried again for each of these, so the time grows with the square of `count`."""
    count = 200
    renames = [{"from": f"m[a{i}]", "to": f"m[a{i + 1}]"} for i in range(count)]
    site = {"m": items("a", range(count + 1))}
    there_and_back({"m": site["m"][:-1]}, {"m": site["m"][1:]}, renames, site, site, conflicts=count)


def every_item_has_the_field():
    def menu(field, own):
        return {"m": items("a", range(11000), **{field: 1}) + items("o", range(own), **{field: 2})}

    there_and_back(menu("u", 0), menu("h", 0), [{"in": "m", "from": "u", "to": "h"}], menu("u", 12500), menu("h", 12500))


def the_items_have_the_longest_paths():
    """Few are renamed, since a preview lists the whole path of each change."""

    def standard(field):
        return {"g": {"m": items("a", [0], **{field: 1})}}

    def site(field):
        own = items("o", range(2000), **{field: 1}) + items("p", range(22000), h=1)
        for _ in range(28):
            own = {"k" * 200: own}
        return {"g": standard(field)["g"] | {"own": own}}

    there_and_back(standard("u"), standard("h"), [{"in": "g", "from": "u", "to": "h"}], site("u"), site("h"))


def every_list_has_its_own_rename():
    def lists(field, count):
        return {f"m{i}": items("a", range(count), **{field: 1}) for i in range(4000)}

    renames = [{"in": f"m{i}", "from": "u", "to": "h"} for i in range(4000)]
    there_and_back(lists("u", 1), lists("h", 1), renames, lists("u", 6), lists("h", 6))


def every_old_name_is_used_again():
    def settings(prefix, value, start=0):
        return {f"{prefix}{i}": value for i in range(start, 4500)}

    renames = [{"from": name, "to": "b" + name[1:]} for name in settings("a", 1)]

    # The client deletes both of the first 2,000.
    second, edited = settings("a", 2) | settings("b", 1), settings("a", 3, 2000) | settings("b", 1, 2000)
    there_and_back_and_there_again(settings("a", 1), second, renames, edited)


def every_old_id_is_used_again():
    renames = [{"from": f"m[a{i}]", "to": f"m[b{i}]"} for i in range(3200)]
    first, renamed = items("a", range(3200), u=1), items("b", range(3200), u=1)
    second, edited = renamed + items("a", range(3200), u=2), renamed + items("a", range(0, 3200, 2), u=3)
    there_and_back_and_there_again({"m": first}, {"m": second}, renames, {"m": edited})


def every_old_field_is_used_again():
    first, second = items("a", range(8000), u=1), items("a", range(8000), h=1, u=2)
    edited = items("a", range(4000), h=1, u=3) + items("a", range(4000, 8000))
    there_and_back_and_there_again({"m": first}, {"m": second}, [{"in": "m", "from": "u", "to": "h"}], {"m": edited})


for check in [
    every_item_gets_a_new_id,
    every_item_is_kept_from_another_list,
    every_kept_item_is_the_clients_own,
    every_setting_is_the_clients_own,
    one_path_is_listed_the_most_times,
    the_clients_own_settings_have_the_longest_paths,
    each_item_is_in_the_way_of_the_next,
    every_item_has_the_field,
    the_items_have_the_longest_paths,
    every_list_has_its_own_rename,
    every_old_name_is_used_again,
    every_old_id_is_used_again,
    every_old_field_is_used_again,
]:
    began = time.monotonic()
    with tempfile.TemporaryDirectory() as data, serving(data):
        check()
    print(f"{time.monotonic() - began:7.2f} s  {check.__name__}")
