# The glue only uses the standard library.
# files: src/database_file.py src/sqlite_values.py
