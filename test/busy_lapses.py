#!/usr/bin/env python3
"""20,000 letters lapse by a change of address, and 20,000 by the nightly check, while two unrelated
tenants make a write a second between them."""
from busy_portal import Room, age_letters, amid, bob_asks_and_cancels, letters_run_out, zoe_moves
from harness import two_copies

with two_copies():
    room = Room(20_000)
    amid(room, [bob_asks_and_cancels], 1, zoe_moves)
    room.expect_lapsed("address_changed")

    room = Room(20_000)
    age_letters(room.orders, days=90)
    amid(room, [bob_asks_and_cancels], 1, letters_run_out)
    room.expect_lapsed("expired")
