"""Prints part of the example that follows `<!-- example: NAME -->` in README.md.

    readme.py commands NAME    the lines that have a prompt, without it
    readme.py rest NAME        the other lines
"""
import pathlib, sys, textwrap

part, name = sys.argv[1:]
readme = (pathlib.Path(__file__).parent.parent / "README.md").read_text()
_, after = readme.split(f"<!-- example: {name} -->\n\n")
lines = textwrap.dedent(after.split("\n\n")[0]).splitlines()
parts = {
    "commands": [line[2:] for line in lines if line.startswith("$ ")],
    "rest": [line for line in lines if not line.startswith("$ ")],
}
for line in parts[part]:
    print(line)
