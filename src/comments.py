"""Finds the comment `# chains: replaces`, which the syntax tree leaves out."""
import io
import tokenize

REPLACES = "# chains: replaces"


def lines_ending_with_replaces(source):
    """Returns those lines by their numbers, whether the words are in a comment or a string."""
    if REPLACES.encode() not in source:
        return {}

    # Unlike tokenize, the parser takes a lone CR for a line's end, and allows any bytes in a comment.
    lines = source.splitlines()
    encoding, _ = tokenize.detect_encoding((line.decode(errors="replace").encode() for line in lines).__next__)
    decoded = b"\n".join(lines).decode(encoding, errors="replace").split("\n")
    return {number: line for number, line in enumerate(decoded, 1) if line.rstrip(" \t").endswith(REPLACES)}


def has_comment(line):
    """The line has to begin a statement, so that it doesn't begin inside a string."""
    try:
        return any(token.type == tokenize.COMMENT for token in tokenize.generate_tokens(io.StringIO(line).readline))
    except tokenize.TokenError:  # It ends inside a string.
        return False
