"""Collects what a script finds wrong, so that one run reports all of it."""
found = []


def expect(is_right, fault):
    if not is_right:
        found.append(fault)


def report():
    """Fails if there were any, and lists each once."""
    assert not found, "\n".join(["", *dict.fromkeys(found)])
