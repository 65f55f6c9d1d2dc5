# How rounding error is followed
This page is for whoever changes the package. It follows rounding in several ways, because each answers a question that the others can't. The file that holds each one says how it works.

There are two kinds of rounding. **Ours** comes from the arithmetic, at about 1e-32. **The caller's** is already in a float such as 1/3, at about 1e-16. An answer that ours may have spoiled is withheld. What the caller's leaves is ignored, so that relations which were meant to be parallel count as parallel.

## What's kept
| Name | Kept for each | The question that it answers | Where |
|-|-|-|-|
| Residue | number | Would it be exactly zero if we hadn't rounded? | arithmetic/residue.stet |
| Measured error | number | How far has our rounding really moved it, and which way? | arithmetic/wide.stet |
| Bulk | number | Is it what's left of a cancellation, or just small? | arithmetic/number.stet |
| Sway | number | Could the caller's rounding have left it? | arithmetic/number.stet |
| Bounds | variable | How large could our errors in its row be? | algebra/bounds.stet |
| Roots | variable | How much precision does it have at least, if that's too faint to count? | algebra/roots.stet |
| Probe | variable's roots | How far off could those be? | algebra/probe.stet |
| Trail | old value, during a step | Which variables end up with its bounds? | algebra/trails.stet |

The first four go through every sum and product by themselves. The others are updated by rounding.stet whenever a curve changes, or by motion.stet for trails.

Bulk and bounds look ahead: they say what a number of that history could have lost, with five digits to spare. A bulk gives a number its `swamp_limit`, and bounds give a variable its `faint_limit`. They can fall short in a long run, which the measured error then shows. So most decisions ask both, and either can withhold an answer. Probes and trails decide nothing by themselves. A probe is to the roots what the measured error is to a number, and a trail only delays the passing on of bounds until a step's shares have cancelled.

## What decides what
| Decision | What it goes by | Where |
|-|-|-|
| A variable is flat | The residue of its precision, and nothing else | `eliminate_one` |
| It's firm, or else faint | Its faint limit and its measured error. The limit is raised if the sway shows that only the caller's rounding is left | `clarity` |
| Some precision is negative | The same two, or a link to an exact zero that neither its sway nor the roots explain | `is_negative` |
| A faint direction is parallel | The roots, their sways and their probes | `Roots.floor` |
| A link or a load on it is ignored, doubtful or real | Bulk and sway, next to the faint limits and the measured error | `Direction.judge` |
| A link or a load that may be real is harmless | The direction's extent, which comes from the roots unless its precision still has a digit | `bound_all`, `Faint.unsettles` |
| Rounding has spoiled a variance | The measured error | `Factored.has_drifted` |
| A mean is swamped | Its swamp limit and its measured error | `Number.is_swamped` |
| An entry of the precision can be read | The faint limits and its measured error | `Belief.precision` |
| A step is tried again, untangled | The share of its peak, among the bounds, that a precision still has, and whether a pivot is swamped | `moved` |
| A repair comes early | How much of the bounds was inherited | `Bounds.has_inherited_much` |

## Where one feeds another
- When a variable goes, the others inherit its bounds by their shares, as a `Legacy`. That's a worst case, so `repair` writes it off wherever an elimination shows it to be harmless.
- `repair` also raises a faint variable's bounds to its measured error.
- A faint variable takes nothing from the others as it goes. What it should have taken isn't rounding, so faint.stet adds it to their bounds, bulks, measured errors and probes by the `distrust_` methods.
- An exact zero may still have a value, which is all error. It's *blank* once that has been dropped. `blanked_if_zero` always drops it, and `blanked_if_fresh_zero` keeps one that has been building up, since errors elsewhere match it.
