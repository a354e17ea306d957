#!/usr/bin/env python3
"""Asks a server with one core for all of its reports at once, as a dashboard would. Each of them
needs more CPU time than the library gives an ordinary request."""
from concurrent.futures import ThreadPoolExecutor

from harness import call, running_server, sql

VISITS = 500_000
DRAINS = VISITS // 10
REPORTS = ["/reports/rates", "/reports/crews", "/reports/chronic-drains?from=2020-01-01T00:00:00Z"]


def fill():
    sql(f"""
        insert into crew (name, name_key) select n, n from generate_series(1, 40) n;
        insert into property (address, address_key) values ('Mill Lane', 'mill lane');
        insert into drain (property_id, label, label_key)
          select 1, n, n from generate_series(1, {DRAINS}) n;
        insert into call (drain_id, received_at, problem, crew_id)
          select 1 + n / 10, timestamptz '2020-01-01Z' + interval '24 hours' * (n % 10), '', 1 + n % 40
          from generate_series(0, {VISITS - 1}) n;
        analyze crew, drain, call;
        insert into visit (call_id, drain_id, crew_id, called_at, visited_at, guarantee_days,
            cause, method, notes)
          select id, drain_id, crew_id, received_at, received_at, 30, 'roots', 'jetting', '' from call;
        analyze visit""")


with running_server(STET_CORES="1"):
    fill()
    one_by_one = [call("GET", path) for path in REPORTS]
    assert one_by_one[0]["overall"]["called_back"] == VISITS - DRAINS
    with ThreadPoolExecutor(2 * len(REPORTS)) as callers:
        assert list(callers.map(lambda path: call("GET", path), 2 * REPORTS)) == 2 * one_by_one
