"""Work on thousands of letters at once, while other people go on using the portal."""
import concurrent.futures
import json
import threading
import time

from harness import ADMIN, Person, add_orders, add_tenant, call, notices, post, psql, serial, sheet, wait_for


def put(token, path, body):
    """This goes to the second copy, and `post` to the first."""
    status, text = call(token, "PUT", path, body, copy=1)
    assert status == 200, (path, status, text)


def age_letters(which, days):
    psql(f"""
        begin;
        alter table cross_connect disable trigger user;
        update cross_connect set issued_at = now() - {days} * interval '24 hours' where {which};
        alter table cross_connect enable trigger user;
        commit;
        """)


class Room:
    """Zoe has this many work orders, which Ann requested."""

    def __init__(self, count):
        self.count = count
        self.requests = []
        self.ann, self.zoe, self.bob, self.cy = map(Person, ["Acme", "Zenith", "Bolt", "Cora"])
        self.first_port = 1_000_000 * self.zoe.id
        add_orders(count, self.ann.id, self.zoe.id, self.first_port)
        self.orders = f"a_port_id between {self.first_port} and {self.first_port + count - 1}"

    def saved(self):
        return psql(f"select status, lapse_reason, count(*) from cross_connect where {self.orders} group by 1, 2")

    def expect_told(self, kind, lapse_reason=None):
        for person in (self.ann, self.zoe):
            told = [notice for notice in notices(person.token) if notice["kind"] == kind]
            assert len({notice["cross_connect_id"] for notice in told}) == len(told) == self.count
            assert {notice.get("lapse_reason") for notice in told} == {lapse_reason}

    def expect_lapsed(self, reason):
        assert self.saved() == f"lapsed|{reason}|{self.count}"
        self.expect_told("lapsed", reason)
        assert not [row for row in sheet() if row["a_port"].lstrip("P") == str(self.first_port)]
        order = psql(f"select id from cross_connect where a_port_id = {self.first_port}")
        status, text = call(ADMIN, "POST", f"/work-orders/{order}/done")
        assert (status, json.loads(text)["code"]) == (409, "letter_lapsed"), text


# Other people's use. Each of these yields after a write, and fails if one is refused.


def bob_asks_and_cancels(room):
    port = room.bob.new_port()
    while True:
        asked = room.bob.ask(port, room.cy)
        yield
        post(room.bob.token, f"/cross-connects/{asked}/cancel")
        yield


def ann_asks_zoe(room):
    while True:
        room.requests.append(room.ann.ask(room.ann.new_port(), room.zoe))
        yield


def cables_come_and_go(room):
    while True:
        port = room.cy.new_port()
        order = room.bob.ask(room.bob.new_port(), room.cy)
        yield
        post(room.cy.token, f"/cross-connects/{order}/letter", {"z_port_id": port})
        yield
        post(ADMIN, f"/work-orders/{order}/done")
        yield
        post(ADMIN, f"/cross-connects/{order}/remove")
        yield
        put(ADMIN, f"/ports/{port}/tenant", {"tenant_id": room.bob.tenant})
        yield


def people_join_and_move(_room):
    while True:
        _, _, token = add_tenant(f"Newcomer {next(serial)}")
        yield
        put(token, "/me/email", {"email": f"{next(serial)}@example.com"})
        yield
        post(token, "/me/email/code")
        yield


def keep_up(writes, pause, stop):
    for _ in writes:
        if stop.wait(pause):
            return


def amid(room, uses, pause, work):
    """The work has to be done within 30 s of its start, and none of the other calls may fail."""
    stop = threading.Event()
    with concurrent.futures.ThreadPoolExecutor(len(uses)) as pool:
        users = [pool.submit(keep_up, use(room), pause, stop) for use in uses]
        try:
            time.sleep(0.5)
            began = time.monotonic()
            delay = work(room) or 0
            took = time.monotonic() - began
        finally:
            stop.set()
    for user in users:
        user.result()
    for id in room.requests:
        assert json.loads(call(ADMIN, "GET", f"/cross-connects/{id}")[1])["status"] == "requested"
    print(f"{work.__name__} took {took:.1f} s for {room.count} letters")
    assert took < 30 + delay


# The work. One that may not start at once returns how late it may be, in seconds.


def zoe_moves(room):
    put(room.zoe.token, "/me/email", {"email": "new@example.com"})


def staff_move_zoe(room):
    put(ADMIN, f"/contacts/{room.zoe.id}/email", {"email": "new@example.com"})


def check_nightly(is_done):
    psql("update st_timer set last_turn = last_turn - 86400000")
    wait_for(is_done)
    return 10


def letters_run_out(room):
    return check_nightly(lambda: "approved" not in room.saved())


def letters_near_their_end(room):
    told = f"select count(*) from notice where contact_id = {room.zoe.id} and kind = 'expiring'"
    return check_nightly(lambda: psql(told) == str(room.count))
