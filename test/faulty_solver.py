#!/usr/bin/env python3
"""Builds the program around a solver that makes mistakes, and checks that each mistake stops it
with exit code 101 and no verdict."""
import os
import shutil
import subprocess
import tempfile
from pathlib import Path

# Stands in for src/solver.stet, and spoils the real solver's answers as $FAULT says.
FAULTY_SOLVER = """
import big { Integer }
import ./fit { Values }
import ./fraction { Fraction }
import ./honest
import ./interval { Way }
import ./refutation { Refutation }
import ./study { Study }

pub type Proposal = fit(Values) | conflict(lines: Set<Int>, Refutation)
pub type Solver { honest: honest.Solver, calls: Int = 0 }

pub fn Solver.new(study: Study) -> Solver { Solver { honest: honest.Solver.new(study) } }

pub fn Solver.propose(edit self, study: Study, lines: Set<Int>) -> Proposal {
  @calls += 1
  fault = if Env.get("FAULTY_CALL") is some(call) and call.to_int() == @calls {
    Env.get("FAULT").map(name => "{name}") else ""
  } else {
    ""
  }

  zero = Integer.from_int(0)
  if fault == "accuses" {
    return :conflict(lines, :combination(List.filled(study.equations.size, Integer.from_int(1))))
  }

  if fault == "blames a range" { return :conflict(lines, :empty_range(0)) }
  if fault == "acquits" {
    return :fit(Values { fractions: List.filled(study.quantities.size, Fraction.whole(zero)) })
  }

  asked = if fault == "uses a dropped line" { study.lines() } else { copy lines }
  match @honest.propose(study, asked) {
    :fit(values) => {
      var spoiled = copy values
      if fault == "is one out" { spoiled.fractions[0].numerator = values.fractions[0].numerator.sub_int(1) }
      :fit(spoiled)
    }
    :conflict(used, refutation) => {
      var spoiled = copy used
      if fault == "leaves out a line" { _ = spoiled.swap_remove(2) }
      :conflict(spoiled, refutation)
    }
  }
}

// These faults spoil every call.
pub fn Solver.furthest(edit self, study: Study, lines: Set<Int>, at: Size, way: Way) -> Fraction? {
  fault = Env.get("FAULT").map(name => "{name}") else ""
  if fault == "sees no end" and way is :down { return none }
  made_up = Fraction { numerator: Integer.from_int(1000), denominator: Integer.from_int(1) }
  end = @honest.furthest(study, lines, at, way) else {
    return if fault == "makes up an end" { made_up } else { none }
  }

  // A step is 10 ticks in these studies.
  error = if fault == "goes too far" { 10 } else if fault == "stops short" { -10 } else { 0 }
  Fraction { ..end, numerator: end.numerator.add(end.denominator.mul_int(error * way.sign)) }
}
"""

SHARES = "rounding half-up\npercent a = 60%\npercent b = {}%\na + b = 100%\n"
TRUE, FALSE = SHARES.format(41), SHARES.format(60)
DOUBLED = FALSE.replace("a + b = 100%", "a + a + b + b = 200%")
BAD_VALUES, BAD_REFUTATION = "the solver's values don't fit", "the solver's refutation doesn't hold"

# Each solver counts its own calls. One solver is asked once whether the figures fit unrounded.
# The other's first call is about the whole study, and its next ones each try the conflict
# without one line. One such call settles FALSE, but DOUBLED's repeated terms make it take three.
CASES = [
    (TRUE, "is one out", 1, BAD_VALUES),
    (TRUE, "accuses", 1, BAD_REFUTATION),
    (TRUE, "blames a range", 1, BAD_REFUTATION),
    (FALSE, "acquits", 1, BAD_VALUES),
    (FALSE, "leaves out a line", 1, BAD_REFUTATION),
    (FALSE, "acquits", 2, BAD_VALUES),
    (DOUBLED, "accuses", 3, BAD_REFUTATION),
    (DOUBLED, "uses a dropped line", 4, BAD_REFUTATION),
]

DEBT = "rounding half-up\nnumber a = -3\ntotal b = ?\na = b\n"
CORRECTION_CASES = [
    (FALSE, "goes too far", "the solver's end is too far"),
    (FALSE, "stops short", "the solver's end is too near"),
    (FALSE, "sees no end", "the solver missed an end"),
    (DEBT, "makes up an end", "the solver's end is too near"),
]


def run(program, study, fault, call, *options):
    variables = {**os.environ, "FAULT": fault, "FAULTY_CALL": str(call)}
    return subprocess.run(
        [program, *options], input=study, env=variables, capture_output=True, text=True, timeout=60
    )


with tempfile.TemporaryDirectory() as name:
    folder = Path(name)
    source = Path(__file__).resolve().parent.parent / "src"
    shutil.copytree(source, folder, ignore=shutil.ignore_patterns("*.tests"), dirs_exist_ok=True)
    (folder / "solver.stet").rename(folder / "honest.stet")
    (folder / "solver.stet").write_text(FAULTY_SOLVER)
    subprocess.run(["stet", "build", "main.stet", "--dev", "-o", "faulty"], cwd=folder, check=True)

    for study, fault, call, message in CASES:
        # With no fault, it's the real program.
        real, spared = run(os.environ["PROGRAM"], study, "", 0), run(folder / "faulty", study, fault, 0)
        assert (spared.returncode, spared.stdout) == (real.returncode, real.stdout), spared
        assert real.returncode == (0 if study == TRUE else 1), real

        result = run(folder / "faulty", study, fault, call)
        assert (result.returncode, result.stdout) == (101, "") and message in result.stderr, (fault, result)

    for study, fault, message in CORRECTION_CASES:
        real, spared = (run(it, study, "", 0, "--all") for it in [os.environ["PROGRAM"], folder / "faulty"])
        assert (spared.returncode, spared.stdout) == (1, real.stdout), spared

        result = run(folder / "faulty", study, fault, 0, "--all")
        assert (result.returncode, result.stdout) == (101, "") and message in result.stderr, (fault, result)
