"""The set-up and the steps of a rollout, which the scripts here share."""
from api import PASSWORD, call, log_in


class Team:
    """Eve is the engineer, and Ann leads `count` sites on `standard`. They're plain unless there's a `config`."""

    def __init__(self, standard, count, config=None):
        self.eve = log_in("eve")
        member = {"name": "ann", "password": PASSWORD, "role": "lead"}
        lead = call(self.eve, "POST", "/members", body=member, status=201)["id"]
        self.ann, self.version = log_in("ann"), None
        self.submit(standard)
        self.names = [f"site-{i:03}" for i in range(count)]
        site = {"lead": lead, "version": 1} | ({} if config is None else {"config": config})
        for name in self.names:
            call(self.eve, "POST", "/sites", body=site | {"name": name}, status=201)

    def submit(self, config, **more):
        body = {"follows": self.version, "config": config, **more}
        self.version = call(self.eve, "POST", "/standards", body=body, status=201)["version"]

    def site(self, name):
        return call(self.ann, "GET", "/sites/{}", name)

    def edit(self, name, config, status=200, **more):
        [site] = [site for site in call(self.ann, "GET", "/sites")["sites"] if site["name"] == name]
        body = {"revision": site["revision"], "config": config, **more}
        return call(self.ann, "PUT", "/sites/{}/config", name, body=body, status=status)

    def conflict_pages(self, limit=1000):
        page = {"next": ""}
        while "next" in page:
            page = call(self.eve, "GET", "/rollouts/{}/conflicts?limit={}&from={}", self.version, limit, page["next"])
            yield page["conflicts"]

    def keep_site(self, groups):
        body = {"decisions": {group["id"]: "keep_site" for group in groups}}
        call(self.eve, "POST", "/rollouts/{}/decisions", self.version, body=body, status=204)

    def approve(self):
        for name in self.names:
            seen = {"fingerprint": call(self.ann, "GET", "/rollouts/{}/sites/{}", self.version, name)["fingerprint"]}
            call(self.ann, "PUT", "/rollouts/{}/sites/{}/approval", self.version, name, body=seen, status=204)

    def commit(self):
        """Commits every site, in the fewest waves."""
        for at in range(0, len(self.names), 100):
            wave = {"sites": self.names[at : at + 100]}
            call(self.eve, "POST", "/rollouts/{}/waves", self.version, body=wave, status=201)

    def roll_out(self):
        self.approve()
        self.commit()

    def reverse(self, decisions=None, status=200):
        """Reverses the first wave."""
        return call(self.eve, "POST", "/waves/1/reversal", body={"decisions": decisions or {}}, status=status)
