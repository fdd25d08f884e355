#!/usr/bin/env python3
"""A database whose last write was left unfinished is refused, with advice that's safe to follow."""
from harness import run_tests, same


def test_the_message_names_the_journal_and_says_how_to_recover(folder):
    folder.run("demo", "--orders", "1000")
    (folder.path / "r").write_text("source shop.db\nfixture f.db\nbudget 100 rows\npick coupons 'SPRING'\n")
    (folder.path / "shop.db-journal").write_text("left by a crash\n")
    for command in ["build", "plan", "why"]:
        same(
            folder.run(command, "r", code=2),
            "fixture: can't read shop.db: a write was left unfinished, and shop.db-journal is needed to undo it."
            " Opening the database once with write access recovers it, as soon as any query reads it\n",
        )

    (folder.path / "shop.db-journal").write_text("")
    same(
        folder.run("build", "r"),
        "table    asked for  referred to\ncoupons          1            0\n"
        "Wrote f.db, with 1 row and 61,440 bytes.\nRechecked 0 references, and none is broken.\n",
    )
    same(folder.run("check", "r"), "Rechecked 0 references, and none is broken.\n")
    (folder.path / "f.db-journal").write_text("left by a crash\n")
    assert "unfinished, and f.db-journal is needed" in folder.run("check", "r", code=2)


run_tests(globals())
