# Only Python's own library is needed.
# files: src/aliases.py src/base_loops.py src/comments.py src/fields.py src/flow.py src/peeks.py src/private_names.py src/stubs.py
