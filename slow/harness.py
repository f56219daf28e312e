../test/harness.py