#!/usr/bin/env python3
"""Starts the built server with settings on either side of their limits. A bad one has to stop it
before it migrates the database, since a migration can't be undone."""
import os
import subprocess

from harness import TOKEN, call, running_server, sql


def check_refused(name, value):
    environment = {**os.environ, "OWNER_TOKEN": TOKEN, name: value}
    ended = subprocess.run(
        [os.environ["PROGRAM"]], env=environment, capture_output=True, text=True, timeout=30)
    assert ended.returncode != 0 and name in ended.stderr, ended
    assert sql("""
        select tablename from pg_tables
        where schemaname not in ('pg_catalog', 'information_schema')""") == []


check_refused("GUARANTEE_DAYS", "0")
check_refused("GUARANTEE_DAYS", "3651")
check_refused("OWNER_TOKEN", "x" * 15)

with running_server(GUARANTEE_DAYS="3650", OWNER_TOKEN="x" * 16):
    assert call("GET", "/crews", token="x" * 16)["items"] == []
