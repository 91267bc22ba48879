"""Runs the built program, $PROGRAM, on a case whose numbers are exact fractions."""
import json
import os
import subprocess
from fractions import Fraction


def encode(case):
    # Python can't write an exact decimal in JSON, so each is a marked string that loses its quotes.
    def marked(number):
        whole, places = divmod(abs(int(number * 10**8)), 10**8)
        return f"<{'-' if number < 0 else ''}{whole}.{f'{places:08}'.rstrip('0') or 0}>"

    return json.dumps(case, default=marked).replace('"<', "").replace('>"', "")


def run(case, arguments):
    command = [os.environ["PROGRAM"], *arguments]
    return subprocess.run(command, input=encode(case), capture_output=True, text=True)


def output(case, arguments, warnings):
    """Returns the output of a run that has to succeed, with just these warnings."""
    result = run(case, arguments)
    expected = "".join(f"reserves: warning: {warning}\n" for warning in warnings)
    assert (result.returncode, result.stderr) == (0, expected), (arguments, result.stderr, expected)
    return result.stdout


def json_output(case, arguments, warnings):
    return json.loads(output(case, ["--json", *arguments], warnings), parse_float=Fraction)


def text_output(case, arguments, warnings):
    """Returns the lines, without blank ones or padding."""
    text = output(case, arguments, warnings)
    return [" ".join(line.split()) for line in text.splitlines() if line]


def expect_refusal(case, arguments, message):
    result = run(case, arguments)
    expected = (1, "", f"reserves: {message}\n")
    assert (result.returncode, result.stdout, result.stderr) == expected, (result, expected)
