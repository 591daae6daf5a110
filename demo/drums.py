"""Writes a made-up talking drum performance: python3 drums.py OUT.wav [SECONDS]

It's modeled on the instrument and not on the coder's tones. Each stroke has a stick's click and the
overtones of a membrane, and its pitch follows a squeeze of the arm. An iron bell keeps time, and
the room adds echoes and hiss.
"""
import array
import math
import random
import sys
import wave

RATE = 44100
PULSE = 0.16  # In seconds.

# Each partial's frequency as a ratio, its strength, and the seconds in which it fades to 1/e.
MEMBRANE = [(1, 1, 0.16), (1.59, 0.4, 0.08), (2.14, 0.25, 0.06), (2.3, 0.15, 0.04), (2.92, 0.1, 0.03)]
BELL = [(1, 1, 0.09), (2.41, 0.5, 0.05), (3.87, 0.2, 0.02)]
SPEECH_TONES = [130, 165, 215]  # Low, middle and high, in hertz.
ECHOES = [(0.011, 0.2), (0.029, -0.12), (0.067, 0.06)]


def strike(sound, start, loudness, partials, pitch, target, rng):
    squeeze_time = rng.uniform(0.08, 0.25)
    angle = 0
    for n in range(min(int(7 * partials[0][2] * RATE), len(sound) - start)):
        t = n / RATE
        squeeze = (1 - math.cos(math.pi * min(t / squeeze_time, 1))) / 2
        angle += math.tau * (pitch + (target - pitch) * squeeze) / RATE
        ring = sum(size * math.exp(-t / fade) * math.sin(ratio * angle) for ratio, size, fade in partials)
        click = rng.gauss(0, 0.2) * math.exp(-t / 0.002) if t < 0.02 else 0
        sound[start + n] += loudness * (ring + click)


def perform(seconds):
    rng = random.Random(1)
    dry = [0.0] * round(seconds * RATE)
    for pulse in range(int(seconds / PULSE)):
        start = int((pulse * PULSE + rng.uniform(0, 0.01)) * RATE)
        if pulse % 12 in (0, 2, 4, 5, 7, 9, 11):
            strike(dry, start, 1500, BELL, 880, 880, rng)
        if rng.random() < 0.6:
            pitch, target = (rng.choice(SPEECH_TONES) * rng.uniform(0.97, 1.03) for _ in range(2))
            strike(dry, start, rng.uniform(5000, 14000), MEMBRANE, pitch, target, rng)

    heard = [sample + rng.gauss(0, 20) for sample in dry]
    for delay, size in ECHOES:
        heard = [a + size * b for a, b in zip(heard, [0.0] * int(delay * RATE) + dry)]
    return array.array("h", (max(-32768, min(32767, round(sample))) for sample in heard))


if __name__ == "__main__":
    with wave.open(sys.argv[1], "wb") as out:
        out.setparams((1, 2, RATE, 0, "NONE", ""))
        out.writeframes(perform(float(sys.argv[2]) if len(sys.argv) > 2 else 10).tobytes())
