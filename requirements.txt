# Only Python's own library is needed.
# files: src/flow.py
