"""What the scripts share: writing a table, running the built program and reading its sentences."""
import os
import re
import subprocess

UNOBSERVED = "--allow-unobserved"


def as_csv(lines):
    return "".join(",".join(map(str, line)) + "\n" for line in lines)


def table_of(towns, width):
    """Each town is (name, answers, outcome). The conditions are named c0, c1 and so on."""
    header = ["town", *(f"c{i}" for i in range(width)), "worked"]
    return as_csv([header, *([name, *row, worked] for name, row, worked in towns)])


def run(table, *options):
    """Returns the report on a table, or raises CalledProcessError if the program fails."""
    command = [os.environ["PROGRAM"], "-", *options]
    try:
        # Bytes, since text mode would hide a stray CR in the report.
        done = subprocess.run(command, input=table.encode(), capture_output=True, check=True)
    except subprocess.CalledProcessError as failure:
        failure.add_note(failure.stderr.decode())
        raise

    return done.stdout.decode()


def parse_clause(text):
    """Returns whether each condition in a clause is present, by the number that ends its name."""
    answers = [
        (int(number), state == "present")
        for names, state in re.findall(r"(.*?) (?:is|are) (present|absent)", text)
        for number in re.findall(r'"(?:c|condition )(\d+)"', names)
    ]
    pattern = dict(answers)
    assert len(pattern) == len(answers), f"a condition is named twice in: {text}"
    return pattern
