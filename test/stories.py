"""Stories for the scripts. A story is each scene's text, and each scene's choices."""
import random

rng = random.Random(1)


def render(texts, choices):
    script = ""
    for scene, text in enumerate(texts):
        targets = "".join(f" s{target}" for target in choices[scene])
        script += f"== s{scene}{' ->' if targets else ''}{targets}\n{text}"
    return script


def noise(size):
    return "".join(rng.choices("abcdefghijklmnopqrstuvwxyz", k=size))


def rivals(texts):
    return ["\n"] + [text + "\n" for text in texts], [range(1, len(texts) + 1)] + [[]] * len(texts)


def long_line(back_to=lambda scene: scene // 2):
    """100,000 scenes in a line. Each leads on, the last to the start, and can also go back."""
    count = 100_000
    texts = [f"Step {scene}.\n" for scene in range(count)]
    return texts, [[(scene + 1) % count, back_to(scene)] for scene in range(count)]


def novel(count):
    """Chapters that fork and merge again. Some branches loop back to their fork."""
    words = [noise(rng.randint(2, 9)) for _ in range(4000)]
    weights = [1 / rank for rank in range(1, len(words) + 1)]
    choices, fork = [[]], 0
    while len(choices) < count:
        tails = []
        for _ in range(rng.randint(2, 4)):
            tail = fork
            for _ in range(rng.randint(1, 8)):
                choices[tail].append(len(choices))
                tail = len(choices)
                choices.append([])
            tails.append(tail)
        choices[tails[0]].append(fork)
        fork = len(choices)
        choices.append([])
        for tail in tails:
            choices[tail].append(fork)
    return [" ".join(rng.choices(words, weights, k=50)) + "\n" for _ in choices], choices
