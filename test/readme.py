#!/usr/bin/env python3
"""Runs README.md's examples in a user's project, since users copy whatever those do."""

import json
import re
import sys
import tempfile
from pathlib import Path

from user_project import PACKAGE, Project, expect, new_project

README = (PACKAGE / "README.md").read_text()


def blocks(heading, language):
    """Returns the blocks in this language that are under this heading."""
    for section in re.split(r"^#+ ", README, flags=re.M):
        found = re.findall(rf"^```{language}\n(.*?)^```", section, flags=re.M | re.S)
        if section.startswith(heading + "\n") and found:
            return found
    sys.exit(f"README.md has no {language} block under {heading!r}.")


def example(heading):
    """Returns the program that's under this heading."""
    return blocks(heading, "stet")[0]


def check_first_program():
    """Runs the commands just as they're shown, starting in a folder that has only the package."""
    heading = "A first program"
    setup, run = blocks(heading, "sh")
    [output] = blocks(heading, "text")
    with tempfile.TemporaryDirectory() as folder:
        Path(folder, "multiindex").symlink_to(PACKAGE)
        made = Project(Path(folder)).output_of("sh", "-ec", setup + "pwd")[-1]
        project = Project(Path(made))
        project.write("src/main.stet", example(heading))
        expect(project.output_of("sh", "-ec", run), output.splitlines(), "The first program")


def edited(source, old, new):
    expect(source.count(old), 1, f"The number of times that the example has {old!r}")
    return source.replace(old, new)


def expect_unknown_name(project, text):
    ended = project.start("tmp/main", text)
    is_refused = ended.returncode == 1 and "isn't known to this version" in ended.stderr
    expect(is_refused, True, f"Whether an unknown name is refused in {text}")


def with_an_unknown_name(value):
    """Yields the JSON with each name misspelled in turn, and with one added to each object."""
    if isinstance(value, list):
        for at, item in enumerate(value):
            for changed in with_an_unknown_name(item):
                yield value[:at] + [changed] + value[at + 1 :]
    elif isinstance(value, dict):
        yield value | {"extra": 1}
        for name, item in value.items():
            yield {other + "_" if other == name else other: value[other] for other in value}
            for changed in with_an_unknown_name(item):
                yield value | {name: changed}


def check_unknown_names(project):
    source = example("Saving and loading")
    project.build(edited(source, "json.encode(accounts.save())", '"{Env.args()[0]}"'), "--dev")

    text = '{"rows":[{"id":1,"record":{"email":"a"}}],"next_id":3}'
    expect(project.output_of("tmp/main", text), [text, "cy@x is account 3"], "Loading good data")
    expect_unknown_name(project, '{"rows":[],"nextid":3}')
    expect_unknown_name(project, text.replace('"a"', '"a","phone":"5"'))
    for good in [text, '{"rows":[],"next_id":3}']:
        for changed in with_an_unknown_name(json.loads(good)):
            expect_unknown_name(project, json.dumps(changed))


# What each example after the first prints, by its heading.
OUTPUTS = {
    "Several keys": [
        "record 1 and a new record would share a key in the index address",
        "jam: 1",
        "tea: 2",
        "a@x is account 1's",
        "b@x is account 1's",
        "c@x is account 2's",
    ],
    "Prefixes": ["Acme has 3 tasks", "task 2 is due", "task 1 is due"],
    "Saving and loading": [
        '{"rows":[{"id":2,"record":{"email":"bo@x"}}],"next_id":3}',
        "bo@x is still account 2",
        "cy@x is account 3",
    ],
    "Several collections in one file": [
        "price 1 is 300 cents",
        '{"accounts":{"rows":[{"id":1,"record":{"email":"ann@x"}}],"next_id":2},"prices":{"rows":'
        '[{"id":1,"record":{"stet_version":2,"item":"tea","amount":300}}],"next_id":2}}',
    ],
    "Sharing a collection between cores": ["5000 accounts"],
}


def check_outputs(project):
    expect(README.count("```stet\n"), 1 + len(OUTPUTS), "The number of examples")
    for heading, lines in OUTPUTS.items():
        project.build(example(heading), "--dev")
        expect(project.output_of("tmp/main"), lines, f"The example under {heading!r}")


FIRST_RELEASES_MAIN = """\
fn main() {
  var accounts = Accounts.new(account_indexes()), prices = Prices.new(price_indexes())
  _ = accounts.insert(Account { email: "ann@x" })
  _ = prices.insert(Price { item: "tea", amount: 3 }) catch _ { panic("it's the only one") }
  Console.print(Shop { accounts, prices }.to_json())
}
"""


def check_upgrade(project):
    """Has a release in dollars write the file, and the example's release in cents read it."""
    later = example("Several collections in one file")
    first = later.split("fn main()")[0] + FIRST_RELEASES_MAIN
    first = re.sub(r"^data Price .*\n|^Price is Json {\n(.+\n)+", "", first, flags=re.M)
    project.build(edited(first, "data PriceV1", "data Price"), "--dev")
    project.output_of("stet", "accept")
    [in_dollars] = project.output_of("tmp/main")

    project.build(re.sub(r"text = `.*`\s+\+ `.*`", 'text = "{Env.args()[0]}"', later), "--dev")
    project.output_of("stet", "accept")
    price, in_cents = project.output_of("tmp/main", in_dollars)
    expect(price, "price 1 is 300 cents", "The upgraded price")
    expect(project.output_of("tmp/main", in_cents), [price, in_cents], "Loading it again")

    for changed in with_an_unknown_name(json.loads(in_dollars)):
        expect_unknown_name(project, json.dumps(changed))


RACING_MAIN = """\
fn main() {
  var accounts = Accounts.new(indexes())
  for n in 0..1_000_000 { _ = accounts.insert(Account { email: "{n}@x" }) }

  with Members = Directory { accounts } {
    start = Clock.monotonic()
    cores.each(2, _ => {
      for n in 0..5000 {
        email = "{n * 200}@y"
        if Members.sign_up(Account { email }) is some(id) { Console.print("{id} {email}") }
        if Members.find(email) is none { panic("an account was lost") }
      }
    })

    Console.print("{Members.size()} {(Clock.monotonic() - start).ms()}")
  }
}
"""


def check_sharing(project):
    """Has two cores race to add the same emails to a million accounts."""
    project.build(example("Sharing a collection between cores").split("fn main()")[0] + RACING_MAIN)
    lines = [line.split() for line in project.output_of("timeout", "120", "tmp/main")]
    [(size, ms)] = [line for line in lines if "@" not in line[1]]
    added = sorted((int(id), email) for id, email in lines if "@" in email)
    expect(added, [(1_000_001 + n, f"{n * 200}@y") for n in range(5000)], "What went in")
    expect(int(size), 1_005_000, "The number of accounts")

    # This takes some tens of milliseconds, and would take most of an hour if each call made a copy.
    expect(int(ms) < 1000, True, f"Whether {ms} ms is under a second")


check_first_program()
for check in [check_outputs, check_unknown_names, check_upgrade, check_sharing]:
    with new_project() as project:
        check(project)
