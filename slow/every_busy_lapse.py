#!/usr/bin/env python3
"""Each job that takes on any number of letters, amid every kind of write at once, and amid each
other. It takes a few minutes, so the gate leaves it out. After `stet build`, from the project's top:

    DATA=$(mktemp -d) PORT=8300 PROGRAM=$PWD/tmp/main kit/bin/with-database slow/every_busy_lapse.py
"""
import concurrent.futures
import os
import sys
import tempfile

sys.path.insert(0, os.path.abspath(os.path.dirname(__file__) + "/../test"))
from busy_portal import (
    Room, age_letters, amid, ann_asks_zoe, bob_asks_and_cancels, cables_come_and_go, letters_near_their_end,
    letters_run_out, people_join_and_move, staff_move_zoe, zoe_moves,
)
from harness import add_orders, psql, two_copies, wait_for

ORDERS = 20_000


def amid_everything(room, work):
    amid(room, [bob_asks_and_cancels, ann_asks_zoe, cables_come_and_go, people_join_and_move], 0.1, work)


def at_once(*works):
    with concurrent.futures.ThreadPoolExecutor(len(works)) as pool:
        return max(delay or 0 for delay in pool.map(lambda work: work(), works))


def check():
    for work in (zoe_moves, staff_move_zoe):
        room = Room(ORDERS)
        amid_everything(room, work)
        room.expect_lapsed("address_changed")

    room = Room(ORDERS)
    age_letters(room.orders, days=80)
    amid_everything(room, letters_near_their_end)
    room.expect_told("expiring")
    age_letters(room.orders, days=90)
    amid_everything(room, letters_run_out)
    room.expect_lapsed("expired")

    room, other = Room(ORDERS), Room(ORDERS)

    def two_contacts_move(_):
        at_once(lambda: zoe_moves(room), lambda: zoe_moves(other))

    amid_everything(room, two_contacts_move)
    for each in (room, other):
        each.expect_lapsed("address_changed")

    room = Room(ORDERS)
    age_letters(room.orders, days=90)

    def zoe_moves_during_the_check(_):
        def move_once_it_has_begun():
            wait_for(lambda: "lapsed" in room.saved())
            zoe_moves(room)

        return at_once(lambda: letters_run_out(room), move_once_it_has_begun)

    amid_everything(room, zoe_moves_during_the_check)
    room.expect_lapsed("expired")

    # Bob's letters have run out and Ann's haven't, so one change lapses them for two reasons.
    room = Room(ORDERS)
    add_orders(ORDERS // 4, room.bob.id, room.zoe.id, room.first_port + 2 * ORDERS)
    age_letters(f"requested_by = {room.bob.id}", days=90)
    amid_everything(room, zoe_moves)
    lapsed = f"select lapse_reason, count(*) from cross_connect where z_contact_id = {room.zoe.id} and status = 'lapsed'"
    assert psql(f"{lapsed} group by 1 order by 1") == f"address_changed|{ORDERS}\nexpired|{ORDERS // 4}"


with tempfile.TemporaryDirectory() as logs:
    os.chdir(logs)
    with two_copies():
        check()
