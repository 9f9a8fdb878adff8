#!/usr/bin/env python3
# Runs the built program on a list the size of Indonesia's, with a batch of 5,000 messages. It then
# does the same with 1,000 messages that were pasted with no blank lines, and so are read as one.
# It does both again with whole orders, which it then confirms, and with words after each district.
import fcntl, os, pty, random, re, select, struct, subprocess, termios, time

rng = random.Random(1)
syllables = "su ka ma ju ci ta ra ngan wa ri ja ya bo lo ke ti sa mu de pon".split()


def name():
    return "".join(rng.choices(syllables, k=4)).title()


common_streets = [name() for _ in range(3000)]
rows = []
for p in range(38):
    province = name()
    for c in range(14):
        city = "Kota " + name()
        for d in range(14):
            district, code = name(), str(10000 + (p * 14 + c) * 14 + d)
            for _ in range(11):
                neighborhood = name()
                for street in rng.sample(common_streets, 3):
                    rows.append((province, city, district, neighborhood, code, street))
with open("places.csv", "w") as file:
    file.write("province,city,district,neighborhood,postal_code,street\n")
    file.writelines(",".join(row) + "\n" for row in rows)


def message(number):
    province, _, district, neighborhood, code, street = rng.choice(rows)
    if number % 10 == 0:
        return f"jl {street} 5 prov {province}"
    if number % 10 == 1:
        code = str((int(code) - 10000 + 3000) % 7448 + 10000)
    return f"jl {street} no 5 rt 1/2 blkg pagar biru kel {neighborhood} kec {district} {code}"


def session(text, confirms=False, answered="Answer"):
    """Pastes the text, adds a message by Tab, opens the answers and quits. Returns the slips."""
    open("batch.txt", "w").close()
    master, slave = pty.openpty()
    fcntl.ioctl(slave, termios.TIOCSWINSZ, struct.pack("HHHH", 30, 120, 0, 0))
    command = [os.environ["PROGRAM"], "places.csv", "batch.txt", "slips.txt"]
    child = subprocess.Popen(command, stdin=slave, stdout=slave, stderr=slave)
    os.close(slave)
    os.set_blocking(master, False)

    def step(title, keys, expected):
        started, unsent, seen = time.time(), keys.encode(), b""
        while unsent or expected.encode() not in seen:
            assert time.time() - started < 50, f"{title}: no {expected} in {seen[-500:]}"
            readable, writable, _ = select.select([master], [master] if unsent else [], [], 1)
            if readable:
                seen += os.read(master, 1 << 16)
            if writable:
                unsent = unsent[os.write(master, unsent):]
        print(f"{title}: {time.time() - started:.3f} s")

    try:
        step("start", "", "Messages")
        step("paste", f"\x1b[200~{text}\x1b[201~", "Address" if "\n\n" in text else "separate")
        step("type", " ~", "~")
        if confirms:
            step("confirm", "\x1bOR", "[confirmed]")
        step("complete", "\r\rkel \t", "Complete")
        step("answer", "1\x0e\x0f", answered)
        step("quit", "\x11", "\x1b[?1049l")
        assert child.wait(50) == 0
    finally:
        child.kill()
        os.close(master)
    assert open("batch.txt").read().startswith(text)
    return open("slips.txt").read()


messages = [message(number) for number in range(5000)]
slips = session("\n\n".join(messages))
assert slips.count("\n--- ") == 5001
assert slips.count(": CONFLICT") == 500, slips[:100]
assert slips.count(": READY") >= 4000, slips[:100]

slips = session("\n".join(messages[:1000]))
assert "0 ready, 1 in doubt, 1 in conflict" in slips


def order(number):
    """The same message as an order, from a shop in another place. Each has its own COD."""
    _, city, district, _, code, street = rng.choice(rows)
    shop = f"Pengirim: Toko 0822-1111-2222\njl {street} no 9 kec {district} {city} {code}"
    return f"Tujuan: {messages[number]}\n{shop}\nCOD: {number + 1}rb"


orders = [order(number) for number in range(5000)]
slips = session("\n\n".join(orders))
assert slips.count(": CONFLICT") == 500 and slips.count("\nSender ") == 5000, slips[:200]
ready = [n for n, slip in enumerate(slips.split("\n--- ")[1:5001]) if ": READY" in slip]
assert len(ready) >= 4000
total = f"{sum(n + 1 for n in ready) * 1000:,}".replace(",", ".")
assert f"\nCOD on ready slips: Rp {total}\n" in slips, slips[:200]

slips = session("\n".join(orders[:1000]))
assert "0 ready, 1 in doubt, 1 in conflict" in slips and "How much" in slips

# All but the last have the mark already. Only the conflicts with a postal code are left.
slips = session(" [confirmed]\n\n".join(orders), confirms=True)
assert slips.count("\nConfirmed   by phone\n") == 5000, slips[:200]
assert slips.count(": CONFLICT") == 500, slips[:200]
ready = [n for n, slip in enumerate(slips.split("\n--- ")[1:5001]) if ": READY" in slip]
assert ready == [n for n in range(5000) if n % 10 != 1]

# No one correction fits all the other places in 1,000 orders.
slips = session("\n".join(orders[:1000]), confirms=True, answered="no answer to offer")
assert "0 ready, 1 in doubt, 1 in conflict" in slips and "separate" not in slips

# A name runs on from each district, which hides no conflict. Then they're pasted as one again.
run_on = [
    re.sub(r"(kec \w+)", rf"blok a{n} \1 Siti Aminah", text) for n, text in enumerate(messages)
]
slips = session(" [confirmed]\n\n".join(run_on), confirms=True)
assert slips.count(": CONFLICT") == 500 == slips.count(" starts with Kec. "), slips[:200]

slips = session("\n".join(run_on[:1000]))
assert "0 ready, 1 in doubt, 1 in conflict" in slips and "Is it Blok A1, Blok A2" in slips
assert slips.count(" which conflicts with ") >= 900 and len(slips) < 2_000_000, len(slips)
