# The save format
This page describes the bytes that `save` writes, for anyone who reads or writes them without the package. [README.md](README.md) explains layouts, thresholds, spreads and the allowance.

There are two versions, and later versions of the package will still load both. An array saves in version 2 only if it remembers a less accurate layout, so a reader that only knows version 1 can load all the others. Numbers are little-endian, and integers are unsigned.

## The bytes
| Offset | Bytes | Field |
|-:|-:|-|
| 0 | 7 | `TINYCNT`, in ASCII |
| 7 | 1 | The version, 1 or 2 |
| 8 | 1 | Exponent bits `e`, from 1 to 6 |
| 9 | 1 | Mantissa bits `m`. The width `w = e + m` is at most 32 |
| 10 | 8 | The number of counters `n`, at most 2^56 |
| 18 | 8 | The number `k` of counters that aren't 0, at most `n` |
| 26 | 8 | The allowance `a`, as an IEEE 754 double |
| 34 | 4 | The checksum of bytes 0 to 33 |
| 38 | 1 | Version 2 only: the mantissa bits `c` of the least accurate layout. It's at most 30, and below `m` unless `e` is 1 |
| 39 | 8 | Version 2 only: the inherited variance `d`, as an IEEE 754 double |
| `h` | `b` | The body. `h` is 38 in version 1, and 47 in version 2 |
| `h` + `b` | 4 | The checksum of all the bytes before it, leaving out bytes 34 to 37 |

**The checksums** are the CRC-32 of zlib and PNG, which is 0xCBF43926 for the ASCII digits `123456789`.

**A counter** is saved as a code of `w` bits. With `x = code >> m` and `f = code mod 2^m`, its count is `f` if `x` is 0, and otherwise `(2^m + f) × 2^(x - 1)`. A full counter's code is `min(2^e, 65 - m) × 2^m - 1`, and no code is larger.

**The body** has one of two forms, and the writer has no choice between them. The array's memory is `M = 8 × ceil(n × w / 64)` bytes, and `b = min(12k, M)`.
- If `12k < M`, it's sparse: an entry for each counter that isn't 0, with its index in 8 bytes and then its code in 4. Indexes count from 0, rise strictly, and are below `n`.
- Otherwise it's packed: one number of `M` bytes, the sum of each counter `i`'s code times `2^(i × w)`. So the bits after the last counter are 0. Exactly `k` of the codes aren't 0.

## How spreads are kept
**The allowance** is a variance that's added to every estimate's. It starts at 0, a halving turns `a` into `a / 4 + 0.25`, and a merge adds the other array's. A copy has the original's. So it's +0, or one of the numbers that halvings alone give (0.25, 0.3125, 0.328125 and so on), or anything from the double nearest 1/3 up to and including infinity. A writer that only knows version 1 puts a copy's inherited variance in here too, and such a save keeps its wide spreads when it's loaded or merged.

**The inherited variance** is the most that less accurate layouts may have added to any one counter's. A halving quarters it, and a merge adds the other array's and takes the lower `c`. It's above 0, at least 1 if `a` is 0, and may be infinite.

**A spread** isn't saved. For a count `v` whose highest bit is worth `p`, let `G(m) = (v - 2p / 3) × p / 2^m`, or 0 if `v` is 0. If `a` is above 0, `V(m)` is `G(m)`. Otherwise, with `t = 2^(m + 1)`, it's 0 below `t`, 1 at `t`, and `G(m) - v + t / 3` above. The square of the spread of a counter that isn't full is `V(m) + a` in version 1, and `min(V(c), G(m) + d) + a` in version 2. If `e` is 1, `V(m)` and `G(m)` count as 0 there, but `V(c)` doesn't.

## Refusals
An array has just one acceptable save, so the same counts in another order or form are damaged. A reader gives the first of these refusals that applies:
1. Not a save, if any of the first 7 bytes is there and wrong.
2. A newer version, if byte 7 is above 2.
3. Cut short, if there are under 38 bytes.
4. Damaged, if the first checksum is wrong, or a field before the allowance breaks a rule above.
5. In version 2, cut short if there are under 47 bytes.
6. Damaged, if `a`, `c` or `d` breaks a rule above.
7. Cut short, if there are under `h` + `b` + 4 bytes.
8. Damaged, if there are more, or the last checksum is wrong, or the body breaks a rule above.
9. Too large, if `M` is over the limit. For a merge, different sizes, and then different layouts.

## Examples
Two counters of 5 + 3 bits that hold 6 and 0 after one halving are, in hex:
```
54494e59434e54 01 05 03 0200000000000000 0100000000000000 000000000000d03f 4775311f
0600000000000000 cd36d313
```

Three that hold 0, 12 and 16, copied from 5 + 3 into 5 + 11, are:
```
54494e59434e54 02 05 0b 0300000000000000 0200000000000000 0000000000000000 c4f21d1f
03 000000000000f03f 00000c0010000000 c329d944
```
