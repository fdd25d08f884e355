#!/usr/bin/env python3
"""A full-text index of another table is rebuilt. Any other virtual table is left empty, and she's told so."""
import itertools
import shutil

from harness import Folder, build, expect_copied, run_tests, same

CUSTOMERS = """
    CREATE TABLE customers (id INTEGER PRIMARY KEY, name, boss REFERENCES customers);
    INSERT INTO customers VALUES (1, 'Ada', NULL), (2, 'Bo', NULL);
"""
SEARCH = "CREATE VIRTUAL TABLE search USING fts5(name); INSERT INTO search SELECT name FROM customers;"


def test_plan_and_build_say_that_the_rows_arent_copied(folder):
    folder.write_source(CUSTOMERS + SEARCH)
    folder.write_recipe("pick customers 1\n with customers")
    for command, next_line in [("plan", "small.db would have 1 row"), ("build", "Wrote small.db, with 1 row")]:
        lines = folder.run(command, "r").splitlines()
        same(lines[2:4], ["Line 2 finds no rows.", "The rows of the virtual table search aren't copied."])
        assert lines[4].startswith(next_line), lines


def told(report):
    start, end = "The rows of the virtual table ", " aren't copied."
    return [line.removeprefix(start).removesuffix(end) for line in report.splitlines() if line.startswith(start)]


def test_a_search_either_finds_the_fixtures_rows_or_she_is_told(_):
    for name, index in [
        ("search", "fts3(name)"),
        ("search", "fts4(name)"),
        ("search", "fts5(name)"),
        ("search", "fts4(name, content='')"),
        ("search", "fts5(name, content = '')"),
        ("search", "fts4(content=customers)"),
        ("search", "FTS5(name, CONTENT = 'customers', content_rowid = id)"),
        ("search", '"fts5"(name,content=[customers])'),
        ("search", "fts5(name, cont = customers)"),
        # These only look as if another table had their content.
        ("search", "fts3(name, content=customers)"),
        ("search", "fts5(name, content)"),
        ("search", "fts5(name /* , content = customers */)"),
        ("search", 'fts5(name, "content=customers")'),
        ("search", "fts5(name, [a, content=customers])"),
        ("search", "fts5(name, [a, content=customers], content = '')"),
        ("search", "fts4(name, tokenize=porter content=customers)"),
        ("search", "fts5(name, tokenize = \"ascii tokenchars ',content=x'\")"),
        ("using fts5(content=customers)", "fts5(name)"),
    ]:
        print(name, index, flush=True)
        folder, table = Folder(), f'"{name}"'
        fill = f"INSERT INTO {table} (rowid, name) SELECT id, name FROM customers"
        folder.write_source(f"{CUSTOMERS} CREATE VIRTUAL TABLE {table} USING {index}; {fill}")
        folder.write_recipe("pick customers 1")
        report = folder.run("build", "r")
        search = f"SELECT rowid FROM {table} WHERE {table} MATCH 'Ada OR Bo'"
        same(folder.query("big.db", search), [(1,), (2,)])
        found = folder.query("small.db", search)
        assert (found, told(report)) in [([(1,)], []), ([], [name])], (found, report)


def test_each_kind_of_virtual_table_gets_one_line_in_order_of_name(_):
    for encoding in ["UTF-8", "UTF-16le"]:
        folder = Folder()
        folder.write_source(f"""
            PRAGMA encoding = '{encoding}';
            {CUSTOMERS} {SEARCH}
            CREATE VIRTUAL TABLE words USING fts5vocab(search, row);
            CREATE VIRTUAL TABLE rebuilt USING fts5(name, content = customers);
            CREATE VIRTUAL TABLE "\u0100" USING fts4(name);
            CREATE VIRTUAL TABLE boxes USING rtree(id, low, high);
        """)
        folder.write_recipe("pick customers 1")
        for command in ["plan", "build"]:
            same(told(folder.run(command, "r")), ["boxes", "search", "words", "\u0100"])


def test_advice_on_the_budget_has_no_such_line(folder):
    folder.write_source(CUSTOMERS + SEARCH)
    folder.write_recipe("pick customers 1, 2", budget="1 row")
    same(told(folder.run("build", "r", code=3)), [])


def test_a_pick_or_a_reference_is_told_that_its_virtual(folder):
    folder.write_source(f"{CUSTOMERS} {SEARCH} CREATE TABLE hits (found REFERENCES search); INSERT INTO hits VALUES (1)")
    folder.write_recipe("pick search 1")
    same(folder.run("build", "r", code=2), "fixture: line 1 of the recipe: search is a virtual table, whose rows aren't copied\n")
    folder.write_recipe("pick hits 1")
    same(
        folder.run("build", "r", code=1).splitlines()[1],
        "  hits 1 has found = 1, but search is a virtual table, whose rows aren't copied",
    )


def test_wherever_a_table_is_named_its_called_virtual_just_if_it_is(_):
    for index, name in itertools.product(
        ["fts5(name)", "fts5(name, content = customers)", "rtree(id, name, high)"], ["search", "SEARCH", "searches"]
    ):
        folder = Folder()
        folder.write_source(f"""
            {CUSTOMERS}
            CREATE VIRTUAL TABLE search USING {index};
            CREATE TABLE hits (a REFERENCES {name}, b REFERENCES {name} (name));
            INSERT INTO hits VALUES (1, NULL), (NULL, 'Ada');
        """)
        shutil.copy(folder.path / "big.db", folder.path / "small.db")
        for lines, command, code in [
            (f"pick {name} 1", "plan r", 2),
            (f"pick {name} where true", "build r --replace", 2),
            (f"pick customers 1\n with {name}", "plan r", 2),
            (f"pick customers 1\n through {name}", "why r", 2),
            (f"pick customers 1\nlink {name}(name) -> customers", "plan r", 2),
            (f"pick customers 1\nlink customers(name) -> {name}(name)", "check r", 2),
            ("pick customers 1", f"why r {name} 1", 2),
            ("pick hits 1", "plan r", 1),
            ("pick hits 2", "build r --replace", 1),
            ("pick customers 1", "check r", 1),
        ]:
            print(index, repr(lines), command, flush=True)
            folder.write_recipe(lines)
            message = folder.run(*command.split(), code=code)
            is_virtual = name != "searches"
            assert ("search is a virtual table" in message) == is_virtual, message
            assert ("no table named" in message or "doesn't exist" in message) != is_virtual, message


def test_virtual_tables_are_there_and_usable(folder):
    script = """
        CREATE TABLE notes (id INTEGER PRIMARY KEY, body);
        CREATE VIRTUAL TABLE search USING fts5(body, content = notes, content_rowid = id);
        CREATE VIRTUAL TABLE loose USING fts5(body);
        CREATE VIRTUAL TABLE blind USING fts5(body, content = '');
        CREATE VIRTUAL TABLE boxes USING rtree(id, low, high);
        INSERT INTO notes VALUES (1, 'red fox'), (2, 'red hen');
        INSERT INTO search (search) VALUES ('rebuild');
        INSERT INTO loose VALUES ('secret');
    """
    build(folder, script, "pick notes 2")
    same(folder.query("small.db", "SELECT rowid FROM search('red')"), [(2,)])
    same(folder.query("small.db", "SELECT * FROM loose"), [])
    expect_copied(folder, "SELECT name FROM sqlite_master ORDER BY name")


def test_a_full_text_index_may_be_older_than_its_content(folder):
    script = """
        CREATE TABLE notes (id INTEGER PRIMARY KEY, body);
        CREATE VIRTUAL TABLE search USING fts4(content=notes);
        CREATE TABLE migrated (id INTEGER PRIMARY KEY, body NOT NULL);
        DROP TABLE notes;
        ALTER TABLE migrated RENAME TO notes;
        INSERT INTO notes VALUES (1, 'red fox'), (2, 'red hen');
    """
    build(folder, script, "pick notes 2")
    same(folder.query("small.db", "SELECT docid FROM search WHERE search MATCH 'red'"), [(2,)])


def test_a_full_text_index_is_rebuilt_if_its_content_has_an_odd_name(folder):
    script = """
        CREATE TABLE "$notes" (id INTEGER PRIMARY KEY, body);
        CREATE VIRTUAL TABLE search USING fts5(body, content = '$notes');
        INSERT INTO "$notes" VALUES (1, 'red fox'), (2, 'red hen');
    """
    build(folder, script, "pick $notes 2")
    same(folder.query("small.db", "SELECT rowid FROM search('red')"), [(2,)])


def test_any_full_text_index_of_other_content_finds_the_fixtures_rows(_):
    for index, written, is_view, is_remade in itertools.product(
        ["fts4(content={})", "fts4(body, content={})", "fts5(body, content = {})"],
        ["docs", "'é docs'", '"$docs"', "[#docs]", "`(docs)`"],
        [False, True],
        [False, True],
    ):
        print(index, written, is_view, is_remade, flush=True)
        folder, name = Folder(), '"' + written.strip("'\"[]`") + '"'
        table = "notes" if is_view else name
        content = f"CREATE TABLE {table} (body);"
        if is_view:
            content += f"CREATE VIEW {name} AS SELECT rowid AS rowid, body FROM notes;"
        remake = f"DROP TABLE {table}; DROP VIEW IF EXISTS {name}; {content}"
        script = f"""
            {content}
            CREATE VIRTUAL TABLE search USING {index.format(written)};
            CREATE VIRTUAL TABLE blind USING {index.format("''").replace("(content", "(body, content")};
            {remake if is_remade else ""}
            INSERT INTO {table} VALUES ('red fox'), ('red hen');
        """
        build(folder, script, f"pick {table} 2")
        same(folder.query("small.db", "SELECT rowid FROM search WHERE search MATCH 'red'"), [(2,)])
        expect_copied(folder, "SELECT type, name, sql FROM sqlite_master ORDER BY name")


def test_a_comment_doesnt_keep_a_full_text_index_from_being_rebuilt(folder):
    script = """
        CREATE TABLE notes (body);
        CREATE VIRTUAL TABLE search USING /* since March */ fts5(body, content = notes);
        INSERT INTO notes VALUES ('red fox'), ('red hen');
    """
    build(folder, script, "pick notes 2")
    same(folder.query("small.db", "SELECT rowid FROM search('red')"), [(2,)])


def test_no_comment_changes_whether_a_full_text_index_is_rebuilt(_):
    for place, comment in itertools.product(range(5), ["/* it's content = old */", "-- was content=notes\n"]):
        print(place, comment, flush=True)
        gaps = [comment if at == place else " " for at in range(5)]
        index = "{}USING{}fts5({}body,{}content = CONTENT{})".format(*gaps)
        folder = Folder()
        script = f"""
            CREATE TABLE "--" (body);
            CREATE VIRTUAL TABLE search {index.replace("CONTENT", "'--'")};
            CREATE VIRTUAL TABLE blind {index.replace("CONTENT", "''")};
            INSERT INTO "--" VALUES ('red fox'), ('red hen');
        """
        build(folder, script, 'pick "--" 2')
        same(folder.query("small.db", "SELECT rowid FROM search('red')"), [(2,)])


def test_an_ordinary_table_with_a_shadow_tables_name_is_kept(_):
    for index in [
        "fts5(body, content = '')",
        "fts5(body, content = docs_content, content_rowid = id)",
        "fts4(body, content=docs_content)",
        "fts4(content=docs_content)",
    ]:
        # VACUUM moves a virtual table after its shadow tables.
        for last in ["", "VACUUM"]:
            folder = Folder()
            script = f"""
                CREATE TABLE docs_content (id INTEGER PRIMARY KEY, body);
                CREATE VIRTUAL TABLE docs USING {index};
                CREATE TABLE likes (doc REFERENCES docs_content);
                INSERT INTO docs_content VALUES (1, 'red fox'), (2, 'red hen');
                INSERT INTO likes VALUES (2);
                {last}
            """
            build(folder, script, "pick likes 1")
            same(folder.query("small.db", "SELECT * FROM docs_content"), [(2, "red hen")])
            expect_copied(folder, "SELECT name FROM sqlite_master ORDER BY name")


run_tests(globals())
