#!/usr/bin/env python3
"""Runs the built server on a large history, and checks its reports against SQL that's written
another way. The reports read visits in batches, which only a large table exercises.

The checks share one database, and several of them change it, so they only work in the order at the
end of this file. The "worst drain" is drain 1, which has a twentieth of the visits."""
import os
from collections import Counter, defaultdict
from fractions import Fraction
from math import ceil

from harness import call, running_server, sql

VISITS = int(os.environ.get("VISITS", 100_000))
WORST_DRAIN_VISITS = VISITS // 20
DRAINS = VISITS // 10


def fill():
    # The calls are spread over three years in a scrambled order, and no two share a moment. None is
    # within a day of 30 days ago, so no guarantee ends while the script runs.
    sql(f"""
        select setseed(0.5);
        insert into crew (name, name_key) select n, n from generate_series(1, 40) n;
        insert into property (address, address_key) select n, n from generate_series(1, {DRAINS}) n;
        insert into drain (property_id, label, label_key) select id, 'Main', 'main' from property;
        insert into call (drain_id, received_at, problem, crew_id)
          select case when n <= {WORST_DRAIN_VISITS} then 1 else 1 + floor(random() * {DRAINS}) end,
            now() - interval '24 hours' * (case when days between 29 and 32 then 40 else days end)
              - interval '1 microsecond' * n,
            '', 1 + n % 40
          from (select n, 1 + floor(random() * 1095) as days from generate_series(1, {VISITS}) n) drawn;
        insert into visit (call_id, drain_id, crew_id, called_at, visited_at, guarantee_days,
            cause, method, advised_repair, repair_decision, notes)
          select id, drain_id, crew_id, received_at, received_at + interval '1 hour', 30,
            (array['grease', 'roots', 'wipes'])[1 + id % 3], 'jetting', 'relining',
            case when id % 11 = 0 then 'declined' end, ''
          from call;
        analyze crew, property, drain, call, visit""")


def check_ratios(lines):
    company = Counter()
    for line in lines:
        company.update({part["cause"]: part["rated"] for part in line["by_cause"]})
    for line in lines:
        actual = expected = 0
        for part in line["by_cause"]:
            weight = Fraction(str(part["weight"]))
            assert 100 * weight == ceil(100 - Fraction(100 * part["rated"], company[part["cause"]]))
            actual += weight * part["actual"]
            expected += weight * Fraction(str(part["expected"]))
        assert Fraction(str(line["ratio"])) == round(actual / expected, 2), line


def rated_by_crew():
    # Returns each crew's id, its rated visits, and its actual and expected callbacks. It takes short
    # cuts that only suit what fill() stored: each visit is an hour after its call and advises
    # relining, no advice is accepted, and there are no repairs.
    return sql("""
        -- Whether the next visit is in this one's episode, and whether it's another crew's answer
        -- to a call that came before this fix.
        with judged as (
          select *, coalesce(
            lead(called_at) over by_drain < visited_at + interval '720 hours', false) as goes_on,
            lead(crew_id) over by_drain <> crew_id and lead(called_at) over by_drain < visited_at
              as is_same_blockage
          from visit window by_drain as (partition by drain_id order by visited_at)),
        -- Whether this fix was called back, whether it has the cause of the visit before in its
        -- episode, and a number for that episode.
        linked as (
          select *, (goes_on and not is_same_blockage)::int as failed,
            coalesce(lag(goes_on) over by_drain and lag(cause) over by_drain = cause, false)
              as is_same_trouble,
            count(*) filter (where not goes_on)
              over (by_drain rows between unbounded preceding and 1 preceding) as episode
          from judged window by_drain as (partition by drain_id order by visited_at)),
        -- When this run of one cause began, the latest refusal so far, and the episode's last one.
        runs as (
          select *, max(visited_at) filter (where not is_same_trouble) over so_far as began_at,
            max(visited_at) filter (where repair_decision = 'declined') over so_far as declined_at,
            max(visited_at) filter (where repair_decision = 'declined')
              over (partition by drain_id, episode) as last_declined_at
          from linked window so_far as (partition by drain_id order by visited_at)),
        -- A visit is rated if its guarantee is over, no refusal stands in its run, and none comes
        -- later in its episode. Its chance of failing is the company's rate for its cause.
        rated as (
          select *, avg(failed) over (partition by cause) as chance from runs
          where visited_at + interval '720 hours' <= now()
            and (declined_at is null or declined_at < began_at)
            and (last_declined_at is null or last_declined_at < visited_at))
        select crew_id, count(*), sum(failed), sum(chance) from rated group by crew_id""")


def check_reports():
    # This needs the records just as fill() left them.
    wanted = rated_by_crew()
    ranking = {line["crew_id"]: line for line in call("GET", "/reports/crews")["crews"]}
    rates = call("GET", "/reports/rates")
    by_crew = {line["crew_id"]: line for line in rates["by_crew"]}
    assert rates["overall"]["visits"] == VISITS and len(wanted) == len(ranking) == 40
    for crew_id, rated, actual, expected in wanted:
        line = ranking[int(crew_id)]
        assert (line["rated"], line["actual"]) == (int(rated), int(actual)), line
        assert -1e-6 < line["expected"] - float(expected) < 0.0003, line  # 3 causes, rounded up
        assert by_crew[int(crew_id)]["called_back"] == int(actual)
    check_ratios(ranking.values())

    chronic = call("GET", "/reports/chronic-drains?from=2000-01-01T00:00:00Z&limit=1000")
    counts = sql("select count(*) from visit group by drain_id having count(*) >= 3 order by 1 desc")
    assert chronic["total"] == len(counts) and chronic["drains"][0]["drain_id"] == 1
    assert [line["visits"] for line in chronic["drains"]] == [int(n) for [n] in counts[:1000]]


def check_worst_drain():
    # This adds a visit to the worst drain, and changes its address.
    [[count]] = sql("select count(*) from visit where drain_id = 1")
    episodes = call("GET", "/drains/1/episodes")["items"]
    assert sum(len(episode["visits"]) for episode in episodes) == int(count)

    # It has no gap of 30 days, but the calls of one day all came before that day's first visit.
    [[callbacks]] = sql("""
        select count(*) filter (where is_callback) from (
          select crew_id = lag(crew_id) over by_time or called_at >= lag(visited_at) over by_time
            as is_callback
          from visit where drain_id = 1 window by_time as (order by visited_at)) linked""")
    assert [episode["callbacks"] for episode in episodes] == [int(callbacks)]

    # The texts are as long as they may be, in characters of four bytes.
    logged = call("POST", "/calls", {"drain_id": 1, "crew_id": 1, "problem": "🚽" * 2000})
    work = {"cause": "roots", "method": "jetting", "notes": "🚽" * 2000}
    visit = call("POST", f"/calls/{logged['id']}/visit", work)
    assert visit["verdict"]["callback_of"] == episodes[-1]["visits"][-1]["id"]
    call("PATCH", f"/calls/{logged['id']}", {"problem": "🚿" * 2000})
    advice = {"advised_repair": "relining", "repair_decision": "declined", "notes": "🚿" * 2000}
    assert advice.items() <= call("PATCH", f"/visits/{visit['id']}", advice).items()
    call("PUT", "/properties/1", {"address": "🚽" * 200})
    assert len(call("GET", "/visits")["items"]) == 100
    assert call("GET", "/calls?is_open=true")["items"] == []
    assert len(call("GET", "/properties?address=99")["items"]) == 100


def add_repairs():
    # The worst drain becomes one long episode under one refusal, with a repair of another kind at
    # each visit. Its relining comes halfway through. The other drains get a mix.
    sql("""
        update visit set cause = 'roots', repair_decision = null,
          advised_repair = case when id % 2 = 0 then 'relining' end where drain_id = 1;
        update visit set advised_repair = 'relining', repair_decision = 'declined'
          where id = (select id from visit where drain_id = 1 order by visited_at limit 1);
        update visit set advised_repair = (array['relining', 'descaling', 'other'])[1 + id % 7],
          repair_decision = case when id % 7 < 3 then (array['accepted', 'declined'])[1 + id % 5] end
          where drain_id > 1;
        insert into repair (drain_id, repair, repaired_at, notes)
          select drain_id, 'descaling', visited_at, '' from visit where drain_id = 1 or id % 10 = 0;
        analyze visit, repair""")
    [[halfway]] = sql(f"""
        select to_json(visited_at) #>> '{{}}' from visit where drain_id = 1
        order by visited_at offset {WORST_DRAIN_VISITS // 2} limit 1""")
    relining = {"repair": "relining", "repaired_at": halfway, "notes": "🚽" * 2000}
    return call("POST", "/drains/1/repairs", relining)


def check_standing_refusal(relining):
    # The refusal from add_repairs() stands until its relining. This removes that repair, and so
    # leaves the whole episode excused by its first visit.
    def excused():
        episodes = call("GET", "/drains/1/episodes")["items"]
        first = episodes[0]["id"]
        return [visit["verdict"]["excused_by"] == first for visit in episodes[0]["visits"]]

    before, half = excused(), WORST_DRAIN_VISITS // 2
    assert len(before) >= WORST_DRAIN_VISITS and all(before[:half]) and not any(before[half:])
    assert call("GET", "/drains/1/repairs")["items"][0] == relining
    call("DELETE", f"/repairs/{relining['id']}")
    assert all(excused())


def check_late_entry():
    # A visit that's entered late, with a time before all of the worst drain's, takes over their
    # excuse. This needs the relining to have been removed, and leaves the new visit's refusal as
    # the drain's only decision.
    [[first, earlier]] = sql("""
        select id, to_json(visited_at - interval '24 hours') #>> '{}' from visit where drain_id = 1
        order by visited_at limit 1""")
    call("PATCH", f"/visits/{first}", {"repair_decision": None})
    logged = call("POST", "/calls", {"drain_id": 1, "crew_id": 1, "received_at": earlier})
    work = {"visited_at": earlier, "cause": "roots", "method": "jetting", "notes": "🚽" * 2000}
    advice = {"advised_repair": "relining", "repair_decision": "declined"}
    visit = call("POST", f"/calls/{logged['id']}/visit", work | advice)
    assert advice.items() <= visit.items() and visit["verdict"]["called_back_by"] == int(first)
    episode = call("GET", "/drains/1/episodes")["items"][0]["visits"]
    assert len(episode) > WORST_DRAIN_VISITS and episode[0] == visit
    assert all(each["verdict"]["excused_by"] == visit["id"] for each in episode)


def check_later_refusal():
    # A refusal on the worst drain's last visit answers all the advice before it. This needs the
    # drain as check_late_entry() left it, and first clears that visit's refusal.
    episode = call("GET", "/drains/1/episodes")["items"][0]["visits"]
    call("PATCH", f"/visits/{episode[0]['id']}", {"repair_decision": None})
    advice = {"advised_repair": "relining", "repair_decision": "declined"}
    last = call("PATCH", f"/visits/{episode[-1]['id']}", advice)
    episode = call("GET", "/drains/1/episodes")["items"][0]["visits"]
    assert all(each["verdict"]["excused_by"] == last["id"] for each in episode)


def check_cures():
    # This needs add_repairs(), and changes nothing.
    wanted = dict(sql("""
        select drain_id, count(*) filter (where visited_at > last) from visit
        join (select drain_id, max(repaired_at) as last from repair group by 1) done using (drain_id)
        group by 1"""))
    for line in call("GET", "/reports/chronic-drains?from=2000-01-01T00:00:00Z&limit=1000")["drains"]:
        assert str(line["visits_since_repair"]) == wanted.get(str(line["drain_id"]), "None"), line


def check_advice():
    # This needs add_repairs() too, for advice with every status, and changes nothing. It goes back
    # in time, remembering what comes later for each drain and kind of repair.
    events = sql("""
        select id, drain_id, kind, decision, is_repair from (
          select id, drain_id, advised_repair as kind, repair_decision as decision, visited_at as at,
            false as is_repair from visit where advised_repair is not null
          union all select id, drain_id, repair, null, repaired_at, true from repair) event
        order by at desc, is_repair desc""")
    repairs, advised, decided, wanted = {}, set(), set(), defaultdict(list)
    for id, drain_id, kind, decision, is_repair in events:
        key = drain_id, kind
        if is_repair == "t":
            repairs[key] = int(id)
            continue
        is_superseded = key in (decided if decision else advised)
        status = "done" if key in repairs else "superseded" if is_superseded else decision
        wanted[status or "awaiting"].append((int(id), int(drain_id), repairs.get(key)))
        advised.add(key)
        if decision:
            decided.add(key)

    assert len(wanted) == 5
    for status, items in wanted.items():
        for query, shown in ("", items), ("&drain_id=1", [item for item in items if item[1] == 1]):
            page = call("GET", f"/advice?status={status}{query}")["items"]
            listed = [(item["visit_id"], item["drain_id"], item["repair_id"]) for item in page]
            assert listed == sorted(shown, reverse=True)[:100], (status, query)


with running_server():
    fill()
    check_reports()
    check_worst_drain()
    relining = add_repairs()
    check_cures()
    check_advice()
    check_standing_refusal(relining)
    check_late_entry()
    check_later_refusal()
