#!/usr/bin/env python3
"""A virtual table's rows aren't copied, and she's told so."""
import itertools
import shutil

from harness import Folder, run_tests, same

CUSTOMERS = """
    CREATE TABLE customers (id INTEGER PRIMARY KEY, name, boss REFERENCES customers);
    INSERT INTO customers VALUES (1, 'Ada', NULL), (2, 'Bo', NULL);
"""
SEARCH = "CREATE VIRTUAL TABLE search USING fts5(name); INSERT INTO search SELECT name FROM customers;"


def test_plan_and_build_say_that_the_rows_arent_copied(folder):
    folder.write_source(CUSTOMERS + SEARCH)
    folder.write_recipe("pick customers 1\n with customers")
    for command, next_line in [("plan", "small.db would have 1 row"), ("build", "Wrote small.db, with 1 row")]:
        lines = folder.run(command, "r").splitlines()
        same(lines[2:4], ["Line 2 finds no rows.", "The rows of the virtual table search aren't copied."])
        assert lines[4].startswith(next_line), lines


def told(report):
    start, end = "The rows of the virtual table ", " aren't copied."
    return [line.removeprefix(start).removesuffix(end) for line in report.splitlines() if line.startswith(start)]


def test_a_search_either_finds_the_fixtures_rows_or_she_is_told(_):
    for name, index in [
        ("search", "fts3(name)"),
        ("search", "fts4(name)"),
        ("search", "fts5(name)"),
        ("search", "fts4(name, content='')"),
        ("search", "fts5(name, content = '')"),
        ("search", "fts4(content=customers)"),
        ("search", "FTS5(name, CONTENT = 'customers', content_rowid = id)"),
        ("search", '"fts5"(name,content=[customers])'),
        ("search", "fts5(name, cont = customers)"),
        # These only look as if another table had their content.
        ("search", "fts3(name, content=customers)"),
        ("search", "fts5(name, content)"),
        ("search", "fts5(name /* , content = customers */)"),
        ("search", 'fts5(name, "content=customers")'),
        ("search", "fts5(name, [a, content=customers])"),
        ("search", "fts5(name, [a, content=customers], content = '')"),
        ("search", "fts4(name, tokenize=porter content=customers)"),
        ("search", "fts5(name, tokenize = \"ascii tokenchars ',content=x'\")"),
        ("using fts5(content=customers)", "fts5(name)"),
    ]:
        print(name, index, flush=True)
        folder, table = Folder(), f'"{name}"'
        fill = f"INSERT INTO {table} (rowid, name) SELECT id, name FROM customers"
        folder.write_source(f"{CUSTOMERS} CREATE VIRTUAL TABLE {table} USING {index}; {fill}")
        folder.write_recipe("pick customers 1")
        report = folder.run("build", "r")
        search = f"SELECT rowid FROM {table} WHERE {table} MATCH 'Ada OR Bo'"
        same(folder.query("big.db", search), [(1,), (2,)])
        found = folder.query("small.db", search)
        assert (found, told(report)) in [([(1,)], []), ([], [name])], (found, report)


def test_each_kind_of_virtual_table_gets_one_line_in_order_of_name(_):
    for encoding in ["UTF-8", "UTF-16le"]:
        folder = Folder()
        folder.write_source(f"""
            PRAGMA encoding = '{encoding}';
            {CUSTOMERS} {SEARCH}
            CREATE VIRTUAL TABLE words USING fts5vocab(search, row);
            CREATE VIRTUAL TABLE rebuilt USING fts5(name, content = customers);
            CREATE VIRTUAL TABLE "\u0100" USING fts4(name);
            CREATE VIRTUAL TABLE boxes USING rtree(id, low, high);
        """)
        folder.write_recipe("pick customers 1")
        for command in ["plan", "build"]:
            same(told(folder.run(command, "r")), ["boxes", "search", "words", "\u0100"])


def test_advice_on_the_budget_has_no_such_line(folder):
    folder.write_source(CUSTOMERS + SEARCH)
    folder.write_recipe("pick customers 1, 2", budget="1 row")
    same(told(folder.run("build", "r", code=3)), [])


def test_a_pick_or_a_reference_is_told_that_its_virtual(folder):
    folder.write_source(f"{CUSTOMERS} {SEARCH} CREATE TABLE hits (found REFERENCES search); INSERT INTO hits VALUES (1)")
    folder.write_recipe("pick search 1")
    same(folder.run("build", "r", code=2), "fixture: line 1 of the recipe: search is a virtual table, whose rows aren't copied\n")
    folder.write_recipe("pick hits 1")
    same(
        folder.run("build", "r", code=1).splitlines()[1],
        "  hits 1 has found = 1, but search is a virtual table, whose rows aren't copied",
    )


def test_wherever_a_table_is_named_its_called_virtual_just_if_it_is(_):
    for index, name in itertools.product(
        ["fts5(name)", "fts5(name, content = customers)", "rtree(id, name, high)"], ["search", "SEARCH", "searches"]
    ):
        folder = Folder()
        folder.write_source(f"""
            {CUSTOMERS}
            CREATE VIRTUAL TABLE search USING {index};
            CREATE TABLE hits (a REFERENCES {name}, b REFERENCES {name} (name));
            INSERT INTO hits VALUES (1, NULL), (NULL, 'Ada');
        """)
        shutil.copy(folder.path / "big.db", folder.path / "small.db")
        for lines, command, code in [
            (f"pick {name} 1", "plan r", 2),
            (f"pick {name} where true", "build r --replace", 2),
            (f"pick customers 1\n with {name}", "plan r", 2),
            (f"pick customers 1\n through {name}", "why r", 2),
            (f"pick customers 1\nlink {name}(name) -> customers", "plan r", 2),
            (f"pick customers 1\nlink customers(name) -> {name}(name)", "check r", 2),
            ("pick customers 1", f"why r {name} 1", 2),
            ("pick hits 1", "plan r", 1),
            ("pick hits 2", "build r --replace", 1),
            ("pick customers 1", "check r", 1),
        ]:
            print(index, repr(lines), command, flush=True)
            folder.write_recipe(lines)
            message = folder.run(*command.split(), code=code)
            is_virtual = name != "searches"
            assert ("search is a virtual table" in message) == is_virtual, message
            assert ("no table named" in message or "doesn't exist" in message) != is_virtual, message


run_tests(globals())
