#!/usr/bin/env python3
"""Runs two copies of the built server on one database, through the stories that are listed at the
end. Each has tenants of its own, and leaves the sheet empty."""
import concurrent.futures
import json
import time

from harness import (
    ADMIN, Person, add_orders, add_port, add_tenant, call, confirm, logs, notices, post, psql, sheet, two_copies,
    wait_for,
)

ORDERS = 20_000
FIRST_PORT = 1000


def all_is_mailed():
    """Cuts short the minute between a contact's mails."""
    psql("update outbox set not_before = now(), due_at = now()")
    return psql("select count(*) from inbox left join outbox using (id) where mailed_through is distinct from last_notice") == "0"


def hand_over(port, tenant):
    return call(ADMIN, "PUT", f"/ports/{port}/tenant", {"tenant_id": tenant}, copy=1)[0]


def race_handover(port, tenant, token, path, body, head_start):
    """One copy is asked to take the port while the other hands it over, and just one does."""
    with concurrent.futures.ThreadPoolExecutor(1) as pool:
        taken = pool.submit(call, token, "POST", path, body)
        time.sleep(head_start)
        handed = hand_over(port, tenant)
    assert (taken.result()[0], handed) in [(201, 409), (404, 200)], (taken.result(), handed)


def one_of_eight_racers_gets_the_port(ann, zoe):
    """Seven letters and one request of Zoe's own all want her one port, through both copies."""
    z_port = zoe.new_port()
    racers = [("/cross-connects", {"a_port_id": z_port, "z_contact_id": ann.id})]
    for _ in range(7):
        racers.append((f"/cross-connects/{ann.ask(ann.new_port(), zoe)}/letter", {"z_port_id": z_port}))
    with concurrent.futures.ThreadPoolExecutor(8) as pool:
        replies = list(pool.map(lambda n: call(zoe.token, "POST", *racers[n], copy=n % 2), range(8)))
    assert sorted(status for status, _ in replies) == [201] + [409] * 7, replies

    # None of the losers holds it once the winner has let go.
    winner = next(json.loads(text) for status, text in replies if status == 201)
    post(zoe.token, f"/cross-connects/{winner['id']}/cancel")
    order = ann.ask(ann.new_port(), zoe)
    post(zoe.token, f"/cross-connects/{order}/letter", {"z_port_id": z_port})
    post(zoe.token, f"/cross-connects/{order}/cancel")


def a_cable_is_installed(ann, zoe):
    order = ann.ask(add_port(ann.tenant, "A"), zoe)
    post(zoe.token, f"/cross-connects/{order}/letter", {"z_port_id": add_port(zoe.tenant, "Z")})
    assert [(row["work_order"], row["a_port"], row["z_port"]) for row in sheet()] == [(str(order), "A", "Z")]
    assert post(ADMIN, f"/work-orders/{order}/done")["status"] == "installed"
    assert sheet() == []


def requests_and_letters_race_handovers(ann, zoe):
    for n in range(20):
        port = ann.new_port()
        request = {"a_port_id": port, "z_contact_id": zoe.id}
        race_handover(port, zoe.tenant, ann.token, "/cross-connects", request, n / 10_000)

        order, port = ann.ask(ann.new_port(), zoe), zoe.new_port()
        race_handover(port, ann.tenant, zoe.token, f"/cross-connects/{order}/letter", {"z_port_id": port}, n / 10_000)
        post(zoe.token, f"/cross-connects/{order}/cancel")


def many_orders_stand_until_the_address_changes(ann, zoe):
    """These steps share their orders, which are slow to make."""
    add_orders(ORDERS, ann.id, zoe.id, FIRST_PORT)
    the_sheet_has_them_all()
    assert hand_over(FIRST_PORT, zoe.tenant) == 409
    a_new_token_costs_none_of_them(ann, zoe)

    # So that the lapses are all that the next mail has, and it can go at once.
    wait_for(all_is_mailed)
    psql("update outbox set not_before = now()")
    earlier = len(notices(ann.token))

    a_new_address_lapses_them_all(zoe)
    assert hand_over(FIRST_PORT, zoe.tenant) == 200
    their_lapses_are_told_in_one_mail(ann, zoe, earlier)


def the_sheet_has_them_all():
    began = time.monotonic()
    assert len(sheet()) == ORDERS
    print(f"the sheet took {time.monotonic() - began:.1f} s")


def a_new_token_costs_none_of_them(ann, zoe):
    """The other copy won't take a letter from it, though."""
    zoe.token = post(ADMIN, f"/accounts/{zoe.id}/token")["token"]
    order = ann.ask(ann.new_port(), zoe)
    status, text = call(zoe.token, "POST", f"/cross-connects/{order}/letter", {"z_port_id": zoe.new_port()}, copy=1)
    assert (status, json.loads(text)["code"]) == (403, "token_unconfirmed"), text
    assert len(sheet()) == ORDERS


def a_new_address_lapses_them_all(zoe):
    """Someone else confirms a code meanwhile."""
    _, _, zak = add_tenant("Zak's")
    with concurrent.futures.ThreadPoolExecutor(1) as pool:
        began = time.monotonic()
        change = pool.submit(call, zoe.token, "PUT", "/me/email", {"email": "zoe@example.com"})
        time.sleep(0.5)
        confirm(zak)
        print(f"a code meanwhile took {time.monotonic() - began - 0.5:.1f} s")
        assert change.result()[0] == 200
    print(f"lapsing them all took {time.monotonic() - began:.1f} s")
    assert sheet() == []


def their_lapses_are_told_in_one_mail(ann, zoe, earlier):
    """Each had `earlier` notices before. Zoe's new address is unconfirmed, so the mail is Ann's."""
    for person in (ann, zoe):
        lapses = notices(person.token)[earlier:]
        assert len({notice["cross_connect_id"] for notice in lapses}) == len(lapses) == ORDERS
        assert {(notice["kind"], notice["lapse_reason"]) for notice in lapses} == {("lapsed", "address_changed")}
    wait_for(lambda: f"There are {ORDERS - 100} more in the portal" in logs())
    assert logs().count("lapsed, because") == 100 and logs().count(f"{ORDERS} notices about") == 1


with two_copies():
    for story in (
        one_of_eight_racers_gets_the_port,
        a_cable_is_installed,
        requests_and_letters_race_handovers,
        many_orders_stand_until_the_address_changes,
    ):
        story(Person("Acme"), Person("Zenith"))
