#!/usr/bin/env python3
"""Takes the largest sites through the most `client_owned` paths, and back, on the built server."""
from api import run_each
from round_trips import items, there_and_back


def every_kept_item_is_the_clients_own():
    renames = [{"from": f"m[a{i}]", "to": f"f[b{i}]"} for i in range(5200)]
    first, second = items("a", range(5200)), items("b", range(5200))
    site = {"m": items("o", range(28000)) + first[::-1], "f": []}
    there_and_back({"m": first, "f": []}, {"m": [], "f": second}, renames, site, site, owned=["f"])


def every_setting_is_the_clients_own():
    def settings(value):
        return {f"{i:x}": value for i in range(15000)}

    site = settings(3) | {"own": items("o", range(24000))}
    there_and_back(settings(1), settings(2), [], site, site, owned=settings(2))


def one_path_is_listed_the_most_times():
    there_and_back({"c": 1}, {"c": 2}, [], {"c": 3}, {"c": 3}, owned=["c"] * 65000)


def the_clients_own_settings_have_the_longest_paths():
    def buried(value):
        config = {f"{i}": value for i in range(2000)}
        for _ in range(31):
            config = {"k" * 200: config}
        return config

    there_and_back(buried(1), buried(2), [], buried(3), buried(3), owned=[".".join(["k" * 200] * 31)])


run_each(
    every_kept_item_is_the_clients_own,
    every_setting_is_the_clients_own,
    one_path_is_listed_the_most_times,
    the_clients_own_settings_have_the_longest_paths,
)
