# fixture
Pulls chosen rows out of a large SQLite database, along with everything they refer to, and writes a
small database that's ready for tests.
