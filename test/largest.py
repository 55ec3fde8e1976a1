#!/usr/bin/env python3
"""Fills a family to every quota, and reads all of it back from the built program."""
import time
from concurrent.futures import ThreadPoolExecutor

from server import call, running, sign_up

MEMBERS, CONTRACTS, PERKS, DISCOUNTS, SOURCES = 50, 100, 300, 300, 20
MOST_CENTS = 100_000_000
LINKED, PLAN_SECONDS = 10, 10
MONTHS = [f"2030-{month:02}" for month in range(1, 13)]
NAME = "\N{TELEVISION}" * 100


class Family:
    def __init__(self):
        self.home, self.token = sign_up(NAME)

    def send(self, expected, method, path, body=None, token=None):
        status, reply = call(method, self.home + path, body, token or self.token)
        assert status == expected, (method, path[:80], status, str(reply)[:200])
        return reply

    def timed_get(self, path, expected=200):
        began = time.monotonic()
        reply = self.send(expected, "GET", path)
        print(f"GET {path[:30] or '/'}: {time.monotonic() - began:.2f} s")
        return reply

    def clear_away(self, contract, expected=200):
        began = time.monotonic()
        reply = self.send(expected, "POST", f"/contracts/{contract}/cancel")
        print(f"POST /contracts/{contract}/cancel: {time.monotonic() - began:.2f} s")
        return reply

    def plan(self, keep, may_lose=(), seconds=PLAN_SECONDS):
        """Sees that it comes in time, and that comparing its notices gives the same reply."""
        options = [f"&keep={id}" for id in keep] + [f"&may_lose={id}" for id in may_lose]
        began = time.monotonic()
        plan = self.timed_get(f"/plan?start={MONTHS[0]}" + "".join(options))
        assert time.monotonic() - began < seconds
        notices = plan.pop("notices")
        cancels = "".join(f"&cancel={notice['id']}@{notice['month']}" for notice in notices)
        assert self.send(200, "GET", f"/comparison?start={MONTHS[0]}{cancels}") == plan
        return plan["saving_cents"], [(notice["id"], notice["month"]) for notice in notices]

    def fill(self, path, most, make):
        """Adds records up to the quota, and sees that one more is refused."""
        made = []
        for _ in range(most):
            made.append(self.send(201, "POST", path, {"name": NAME} | make(made)))
        assert self.send(409, "POST", path, {"name": NAME} | make(made))["code"] == "quota"
        return made


def ids(records):
    return [record["id"] for record in records]


def build(family):
    """Every perk hangs on the first contract, through a chain with as many links as can be."""
    replacement = {"monthly_cents": 1000, "keeps_perks": True}
    terms = {"monthly_cents": MOST_CENTS, "exit_fee_cents": MOST_CENTS}
    contracts = ids(family.fill("/contracts", CONTRACTS, lambda _: terms))
    perks = ids(family.fill("/perks", PERKS, lambda made: {
        "sources": ids(made[-SOURCES:]) or contracts[:1],
        "replacement": replacement,
    }))

    # This closes the chain into a ring.
    first = {"name": NAME, "sources": contracts[:1] + perks[1 - SOURCES:], "replacement": replacement}
    family.send(204, "PUT", f"/perks/{perks[0]}", first)
    family.fill("/discounts", DISCOUNTS, lambda made: {
        "contract_id": contracts[len(made) % CONTRACTS],
        "percent_off": 1,
        "sources": perks[-SOURCES:],
    })

    members = family.fill("/members", MEMBERS - 1, lambda _: {"role": "member"})
    for member in members:
        family.send(204, "PUT", f"/marks/{perks[0]}", {"need": "used"}, member["token"])
    for perk in perks:
        family.send(204, "PUT", f"/marks/{perk}", {"need": "essential"})
    return contracts, perks


def check_savings(family, contracts):
    for path, count in [("contracts", CONTRACTS), ("perks", PERKS), ("discounts", DISCOUNTS)]:
        assert len(family.timed_get(f"/{path}")[path]) == count
    assert len(family.timed_get("")["members"]) == MEMBERS
    assert len(family.timed_get("/marks")["marks"]) == PERKS + MEMBERS - 1

    # One replacement brings the whole ring back.
    each_saves = 12 * MOST_CENTS * 97 // 100 - MOST_CENTS
    comparison = family.timed_get("/comparison?" + "&".join(f"cancel={id}" for id in contracts))
    assert comparison["saving_cents"] == CONTRACTS * each_saves - 12 * 1000

    ranking = family.timed_get("/ranking")
    expected = [(id, each_saves) for id in contracts[1:]] + [(contracts[0], each_saves - 12 * 1000)]
    assert [(entry["id"], entry["saving_cents"]) for entry in ranking["worthwhile"]] == expected
    with ThreadPoolExecutor(4) as pool:
        assert list(pool.map(family.timed_get, ["/ranking"] * 4)) == [ranking] * 4

    assert ids(family.timed_get("/plan", 409)["contracts"]) == contracts
    plan = LINKED * each_saves - 12 * 1000, [(id, MONTHS[0]) for id in contracts[:LINKED]]
    with ThreadPoolExecutor(2) as pool:
        assert list(pool.map(family.plan, [contracts[LINKED:]] * 2)) == [plan] * 2


def expire(family, perks, more):
    expired = {"name": NAME, "sources": perks[:SOURCES], "last_month": "2000-01"}
    for perk in perks:
        family.send(204, "PUT", f"/perks/{perk}", expired | more)


def check_longest_replies(family, contracts, perks):
    expire(family, perks, {"replacement": {"monthly_cents": MOST_CENTS}})
    comparison = family.timed_get(f"/comparison?cancel={contracts[0]}")
    assert comparison["if_kept_cents"] == 12 * (CONTRACTS + PERKS) * MOST_CENTS
    assert len(family.timed_get("/ranking")["worthwhile"]) == CONTRACTS
    assert family.plan(contracts[LINKED:])[0] == LINKED * 11 * MOST_CENTS

    expire(family, perks, {})
    comparison = family.timed_get(f"/comparison?cancel={contracts[0]}")
    assert (comparison["given_up"], ids(comparison["running_out"])) == ([], perks)
    ranking = family.timed_get("/ranking")
    assert (len(ranking["worthwhile"]), ranking["blocked"]) == (CONTRACTS, [])
    assert ranking["running_out"] == comparison["running_out"]

    for perk in perks:
        family.send(204, "PUT", f"/perks/{perk}", {"name": NAME, "sources": contracts[:1]})
    assert len(family.timed_get(f"/comparison?cancel={contracts[0]}", 409)["unpriced"]) == PERKS
    blocked = family.timed_get("/ranking")["blocked"]
    assert [(entry["id"], len(entry["unpriced"])) for entry in blocked] == [(contracts[0], PERKS)]


def check_rings(family):
    """Every contract is free. A third are rings by themselves, and the cheapest of those backs a
    chain of all the rest, which is also a ring, and in the order that's slowest to follow."""
    rings = CONTRACTS // 3
    contracts = ids(family.fill("/contracts", CONTRACTS, lambda made: {
        "monthly_cents": 1000 + len(made),
    }))
    prices = range(1000, 1000 + CONTRACTS)

    def perk(made):
        if len(made) < rings:
            return {"sources": [contracts[len(made)]]}
        return {"sources": contracts[-1:] + ids(made[rings:])[1 - SOURCES:]}

    perks = ids(family.fill("/perks", PERKS, perk))

    # This one has to be bought, so that even the last item is paid for.
    replacement = {"monthly_cents": 0, "keeps_perks": True}
    last = {"name": NAME, "sources": perks[-1:], "replacement": replacement}
    family.send(204, "PUT", f"/perks/{perks[-1]}", last)
    family.send(204, "PUT", f"/marks/{perks[-1]}", {"need": "used"})

    def discount(made):
        at = len(made) % CONTRACTS
        previous = contracts[0 if at == rings else at - 1]
        sources = [perks[at]] if at < rings else [previous] + perks[-SOURCES:-1]
        return {"contract_id": contracts[at], "percent_off": 34, "sources": sources}

    family.fill("/discounts", DISCOUNTS, discount)
    comparison = family.timed_get(f"/comparison?cancel={contracts[0]}")
    assert comparison["if_kept_cents"] == 12 * sum(prices[:rings])
    assert comparison["saving_cents"] == 12 * (prices[0] - prices[rings])
    ranking = family.timed_get("/ranking")
    expected = [(contracts[at], 12 * prices[at]) for at in reversed(range(1, rings))]
    assert [(entry["id"], entry["saving_cents"]) for entry in ranking["worthwhile"]] == expected
    notices = [(id, MONTHS[0]) for id in contracts[1:LINKED]]
    assert family.plan(contracts[LINKED:]) == (12 * sum(prices[1:LINKED]), notices)


def check_full_groups(family):
    """Every contract is in a group of ten. One of each has to stay until its perks run out."""
    groups = CONTRACTS // LINKED
    contracts = ids(family.fill("/contracts", CONTRACTS, lambda _: {"monthly_cents": 1000}))

    def perk(made):
        group = len(made) % groups
        sources = contracts[group::groups] + ids(made[group::groups])[LINKED - SOURCES:]
        return {"sources": sources, "last_month": MONTHS[group]}

    perks = ids(family.fill("/perks", PERKS, perk))
    for perk in perks:
        family.send(204, "PUT", f"/marks/{perk}", {"need": "used"})
    family.fill("/discounts", DISCOUNTS, lambda made: {
        "contract_id": contracts[len(made) % CONTRACTS],
        "cents_off": 0,
        "sources": perks[len(made) % groups::groups][:SOURCES],
    })

    notices = [(id, MONTHS[0]) for id in contracts[groups:]]
    notices += zip(contracts[:groups], MONTHS[1:])
    assert family.plan([]) == (1000 * (12 * CONTRACTS - sum(range(1, groups + 1))), notices)
    assert family.plan([], perks) == (1000 * 12 * CONTRACTS, [(id, MONTHS[0]) for id in contracts])
    assert family.plan(contracts[1:], contracts + perks) == (12_000, [(contracts[0], MONTHS[0])])


def check_late_losses(family):
    """Every perk is essential and ends in a month of its own, long after the year. Each hangs on
    as many others as can be, and on a chain from the ten contracts, so one of those has to stay."""
    contracts = ids(family.fill("/contracts", CONTRACTS, lambda _: {"monthly_cents": 1000}))
    perks = ids(family.fill("/perks", PERKS, lambda made: {
        "sources": ids(made[-SOURCES:]) or contracts[:LINKED],
        "last_month": f"{9999 - len(made)}-12",
    }))
    for perk in perks:
        family.send(204, "PUT", f"/marks/{perk}", {"need": "essential"})

    notices = [(id, MONTHS[0]) for id in contracts[1:]]
    assert family.plan([]) == (12 * 1000 * (CONTRACTS - 1), notices)

    # With only a trial from the others, the first perk and all the rest need the first contract.
    trial = {"name": NAME, "sources": contracts[1:LINKED], "last_month": "5000-01"}
    family.send(204, "PUT", f"/perks/{perks[-1]}", trial)
    family.send(204, "PUT", f"/marks/{perks[-1]}", {"need": "unused"})
    family.send(204, "PUT", f"/perks/{perks[0]}", {"name": NAME, "sources": [contracts[0], perks[-1]]})
    assert family.plan([]) == (12 * 1000 * (CONTRACTS - 1), notices)
    blocked = family.timed_get("/ranking")["blocked"]
    assert [(entry["id"], ids(entry["unpriced"])) for entry in blocked] == [(contracts[0], perks[:-1])]
    assert ids(family.clear_away(contracts[0], 409)["unpriced"]) == perks[:-1]


def check_slowest_plan(family):
    """Half of the contracts are rings by themselves. The rest are a chain that's free from either
    end, and each end needs every other one of the rings. So each search for a ring has to follow
    the whole chain, and the other way from the last."""
    rings, price = CONTRACTS // 2, 120_000
    contracts = ids(family.fill("/contracts", CONTRACTS, lambda made: {
        "monthly_cents": 1000 + len(made) if len(made) < rings else price,
    }))

    def perk(made):
        if len(made) < rings:
            return {"sources": [contracts[len(made)]]}
        if len(made) < PERKS - SOURCES:
            return {"sources": ids(made[-SOURCES:])}
        return {"sources": ids(made[-SOURCES:]), "last_month": "2000-01"}

    perks = ids(family.fill("/perks", PERKS, perk))
    deals = [(contracts[at], 1000 + at, [perks[at]]) for at in range(rings)]
    chain, kept_rings = contracts[rings:], contracts[LINKED:rings]
    for end, backers in [(chain[0], kept_rings[::2]), (chain[-1], kept_rings[1::2])]:
        deals += [(end, price // len(backers), [backer]) for backer in backers]
    for at, id in enumerate(chain):
        deals += [(id, price // 4, chain[max(at - 1, 0):at] + chain[at + 1:at + 2])] * 4
    deals += [(chain[0], 0, [id]) for id in contracts[:LINKED]]

    def discount(made):
        id, cents, sources = deals[len(made) % len(deals)]
        expired = perks[len(sources) - SOURCES:]
        return {"contract_id": id, "cents_off": cents, "sources": expired + sources}

    family.fill("/discounts", DISCOUNTS, discount)

    # This takes about 4 s after `stet build`, but scripts get a build that's nearly 3 times slower.
    saving, notices = family.plan(contracts[LINKED:], seconds=3 * PLAN_SECONDS)
    assert saving == 12 * sum(range(1000, 1000 + LINKED))
    assert notices == [(id, MONTHS[0]) for id in contracts[:LINKED]]


def check_clearing(family):
    """The last contract takes only its own discounts, and the first takes all that's left."""
    contracts, perks = build(family)
    discounts = ids(family.send(200, "GET", "/discounts")["discounts"])
    own = discounts[CONTRACTS - 1::CONTRACTS]
    cleared = family.clear_away(contracts[-1])
    assert (cleared["perks"], ids(cleared["discounts"])) == ([], own)

    unpriced = {"name": NAME, "sources": perks[-SOURCES:]}
    family.send(204, "PUT", f"/perks/{perks[-1]}", unpriced)
    assert ids(family.clear_away(contracts[0], 409)["unpriced"]) == perks[-1:]

    family.send(204, "PUT", f"/marks/{perks[-1]}", {"need": "used"})
    cleared = family.clear_away(contracts[0])
    assert ids(cleared["perks"]) == perks
    assert ids(cleared["discounts"]) == [id for id in discounts if id not in own]
    assert ids(family.send(200, "GET", "/contracts")["contracts"]) == contracts[1:-1]
    for path in ["perks", "discounts", "marks"]:
        assert family.send(200, "GET", f"/{path}")[path] == []


with running():
    family = Family()
    contracts, perks = build(family)

# That server was killed, and all that it answered has to outlast it.
with running():
    check_savings(family, contracts)
    check_longest_replies(family, contracts, perks)
    check_rings(Family())
    check_full_groups(Family())
    check_late_losses(Family())
    check_slowest_plan(Family())
    check_clearing(Family())
