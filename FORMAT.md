# The packed script

## What a player holds
Each scene has a *block*, which unpacks to a *frame*: the phrases of its hidden preface, and then
its text. These are the frame's *entries*. The text is entry 0, and the phrases count from 1.

A player keeps a stack of frames, for the current scene and its dominators. The start's frame is at
level 0. To enter a scene, the player pops frames until the scene's parent (its nearest dominator)
is on top, and unpacks the scene's block above that. So the stack at a scene is the same by any
route. Once a scene has been shown, its text is dropped unless the block says to keep it.

A frame takes 12 bytes, and each of its entries takes 4 bytes more than its size. An entry that's
been dropped has a size of 0.

## The file
| Bytes | Field |
|-|-|
| 4 | `BSC1` |
| 4 | The CRC-32 of all that follows, as zlib computes it |
| 4 | The number of scenes. They count from 0, which is the start |
| 4 | The most memory that any route needs, in bytes |
| 1 | The width in bits of an offset in the index, from 1 to 57 |

Those numbers are little-endian. The rest is bits, highest first, padded with zeros at the end:

1. **A Huffman code for each alphabet,** in the order of the table below. Each symbol has 4 bits for
   its word's length. A length of 0 means no word, and is followed by 5 bits that count further
   symbols with none.
2. **The index:** where each block starts, and then where the names do, in bits from the index's end.
3. **The blocks.**
4. **The scenes' names,** which a player only needs for saves, and to begin at a named scene. Each
   has the number of bytes that it shares with the start of the one before (`name_size`), the number
   of other bytes (`name_size`), and those bytes (`name_byte`).

| Alphabet | Symbols |
|-|-|
| `token` | 381 |
| `whole_level` | 248 |
| `whole_entry` | 124 |
| `part_level` | 248 |
| `part_entry` | 124 |
| `parent` | 124 |
| `choice_count` | 124 |
| `choice` | 124 |
| `phrase_count` | 124 |
| `phrase_size` | 124 |
| `text_size` | 124 |
| `name_size` | 124 |
| `name_byte` | 256 |

The codes are canonical, as in DEFLATE. Taken by length and then by symbol, the first word is all
zeros, and each later one is the one before plus 1, with zeros added to make up its length.

A *number* is a word for its bucket, and then plain bits for its place in the bucket. The numbers
below 8 have a bucket each, and each later power of two is split evenly into four. So bucket 8 has
8 and 9, and bucket 12 has 16 to 19.

## A block
1. The parent (`parent`), unless this is the start. Like a choice, it's a number for the difference
   from this scene: the numbers 0, 1, 2, 3 stand for 0, -1, 1, -2 and so on.
2. One bit, which is 1 if the text is kept.
3. The number of choices (`choice_count`), and the scene that each leads to (`choice`).
4. The number of phrases (`phrase_count`), each phrase, and then the text.

An entry is its size (`phrase_size` or `text_size`), and then tokens (`token`) until it's full.

| Token | Meaning | Followed by |
|-|-|-|
| 0 to 255 | That byte | |
| 256 | A copy of a whole entry | level (`whole_level`), entry (`whole_entry`) |
| 257 + a bucket | A copy of that many bytes of an entry | the bucket's plain bits, level (`part_level`), entry (`part_entry`), offset |

- **The level** is a number whose symbol is twice its bucket if it counts up from level 0, and one
  more than that if it counts down from this scene.
- **The offset** has just enough plain bits to hold the entry's size less the copy's length, and
  none if that's 0.
- A copy can read any entry of a lower frame, an earlier entry of this one, or the entry that's
  being unpacked. In the last case it starts before the bytes that it writes, and may overlap them.

A copy's cost doesn't depend on what else is in the stack. So adding a phrase changes the size of
no other token, and the packer can tell exactly what that phrase would save.

# A save
A save has the name of a scene, then that of its parent, and so on up to the start. It has nothing
else of the story, so every player writes the same bytes for a scene.

| Bytes | Field |
|-|-|
| 4 | `BSS1` |
| 4 | The CRC-32 of all that follows, as zlib computes it |
| 4 | The number of names, which is at least 1 |

Each name follows, as its size in 4 bytes and then that many bytes of UTF-8. The numbers are
little-endian, and the file ends with the last name.

To resume, a player takes the first of those names that its packed script has, comparing their
bytes. It unpacks that scene's ancestors in the packed script, from the start down, and then the
scene. If the name wasn't the save's first, the reader has been moved back.
