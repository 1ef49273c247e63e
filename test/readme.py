"""Prints README.md's own commands for getting things back, as a shell script.

    readme.py file STAMP     gets back docs/plan.txt
    readme.py night STAMP    gets back all that the run kept
"""
import pathlib, sys, textwrap

which, stamp = sys.argv[1:]
readme = (pathlib.Path(__file__).parent.parent / "README.md").read_text()
section = readme.split("### Getting things back\n")[1].split("\n## ")[0]
blocks = [textwrap.dedent(block) for block in section.split("\n\n") if block.startswith("    ")]

# A block without a prompt defines something. In the others, it's the last command that restores.
definitions = [block for block in blocks if not block.startswith("$ ")]
file, night = [("\n" + block).split("\n$ ")[-1] for block in blocks if block.startswith("$ ")][:2]
command = {"file": file, "night": night}[which]
print(*definitions, command.replace("2027-01-06T020000Z", stamp), sep="\n")
