"""Takes sites through one version and back, for renames.py, client_owned.py and second_tries.py.

SITES sets how many, up to 100.
"""
import os

from api import call
from team import Team

SITES = int(os.environ.get("SITES", 1))


def items(prefix, numbers, **fields):
    return [{"id": f"{prefix}{i}", **fields} for i in numbers]


def set_up(first, second, renames, site, owned=()):
    team = Team(first, SITES, site)
    sent = {"config": second, "renames": renames, "client_owned": list(owned)}
    team.submit(**sent)
    assert call(team.eve, "GET", "/standards/2") == sent | {"version": 2}
    return team


def roll_out_keeping_sites(team):
    """Keeps the site's side of each open conflict, and returns how many there were."""
    decided = 0
    for page in team.conflict_pages():
        undecided = [group for group in page if "choice" not in group]
        team.keep_site(undecided)
        decided += len(undecided)

    team.roll_out()
    return decided


def edit_each(team, expected, edited):
    for name in team.names:
        assert team.site(name)["config"] == expected
        team.edit(name, edited)


def there_and_back(first, second, renames, site, expected, conflicts=0, owned=()):
    """Edits each site before its wave is reversed."""
    team = set_up(first, second, renames, site, owned)
    assert roll_out_keeping_sites(team) == conflicts
    edit_each(team, expected, expected | {"later": 1})
    team.reverse()
    assert team.site(team.names[0])["config"] == site | {"later": 1}
