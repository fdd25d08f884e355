"""The parts of database.py, each with one job."""
