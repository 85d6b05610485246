# Only Python's own library is needed.
# files: src/actions.py src/aliases.py src/base_loops.py src/comments.py src/conditions.py src/definitions.py src/fields.py src/flow.py src/handlers.py src/kwargs_uses.py src/nodes.py src/parent_uses.py src/peeks.py src/pieces.py src/private_names.py src/stubs.py
