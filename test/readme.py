#!/usr/bin/env python3
"""Runs README.md's examples in a user's project, since users copy whatever those do."""

import re
import sys

from user_project import PACKAGE, expect, new_project

README = (PACKAGE / "README.md").read_text()


def example(heading):
    """Returns the program that's under this heading."""
    for section in re.split(r"^#+ ", README, flags=re.M):
        if section.startswith(heading + "\n") and "```stet\n" in section:
            return section.split("```stet\n")[1].split("```")[0]
    sys.exit(f"README.md has no example under {heading!r}.")


def edited(source, old, new):
    expect(source.count(old), 1, f"The number of times that the example has {old!r}")
    return source.replace(old, new)


def expect_unknown_name(project, text):
    ended = project.start("tmp/main", text)
    is_refused = ended.returncode == 1 and "isn't known to this version" in ended.stderr
    expect(is_refused, True, f"Whether an unknown name is refused in {text}")


def check_unknown_names(project):
    source = edited(example("Saving and loading"), "json.encode(accounts.save())", '"{Env.args()[0]}"')
    project.build(source, "--dev")

    text = '{"rows":[{"id":1,"record":{"email":"a"}}],"next_id":3}'
    expect(project.output_of("tmp/main", text), [text, "cy@x is account 3"], "Loading good data")
    expect_unknown_name(project, '{"rows":[],"nextid":3}')
    expect_unknown_name(project, text.replace('"a"', '"a","phone":"5"'))


for check in [check_unknown_names]:
    with new_project() as project:
        check(project)
