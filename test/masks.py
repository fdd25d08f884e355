#!/usr/bin/env python3
"""Masks replace real values with stand-ins."""
from harness import run_tests, same

PEOPLE = """
    CREATE TABLE people (id INTEGER PRIMARY KEY, name TEXT NOT NULL, phone, boss REFERENCES people);
    INSERT INTO people VALUES (1, 'Ada Okafor', '555-0101', NULL), (2, 'Bruno Marsh', NULL, 1);
"""


def test_a_mistake_in_a_mask_only_stops_plan_and_build(folder):
    folder.write_source(PEOPLE)
    folder.write_recipe("pick people 2")
    folder.run("build", "r")
    fixture, reasons = folder.read("small.db"), folder.run("why", "r")

    folder.write_recipe("pick people 2\nmask people(age) as null")
    for command in ["plan r", "build r --replace"]:
        same(folder.run(*command.split(), code=2), "fixture: line 2 of the recipe: people has no column named age\n")
    same((folder.names(), folder.read("small.db")), (["big.db", "r", "small.db"], fixture))
    same(folder.run("why", "r"), reasons)
    same(folder.run("check", "r"), "Rechecked 1 reference, and none is broken.\n")


run_tests(globals())
