#!/usr/bin/env python3
"""Runs two copies of the built server on one database: a whole cross-connect, a race for one port
through both copies, races against a handover, and a sheet of 20,000 work orders with the longest
names, which outlast a new token, and whose lapses are told in one mail."""
import concurrent.futures
import json
import time

from harness import (
    ADMIN, add_orders, add_port, add_tenant, call, confirm, logs, notices, post, psql, sheet, two_copies, wait_for,
)

ORDERS = 20_000


def all_is_mailed():
    """Cuts short the minute between a contact's mails."""
    psql("update outbox set not_before = now(), due_at = now()")
    return psql("select count(*) from inbox left join outbox using (id) where mailed_through is distinct from last_notice") == "0"


def hand_over(port, tenant):
    return call(ADMIN, "PUT", f"/ports/{port}/tenant", {"tenant_id": tenant}, copy=1)[0]


def race_handover(port, tenant, token, path, body, head_start):
    """One copy is asked to take the port while the other hands it over, and just one does."""
    with concurrent.futures.ThreadPoolExecutor(1) as pool:
        taken = pool.submit(call, token, "POST", path, body)
        time.sleep(head_start)
        handed = hand_over(port, tenant)
    assert (taken.result()[0], handed) in [(201, 409), (404, 200)], (taken.result(), handed)


def check():
    acme, ann_id, ann = add_tenant("Ä" * 100)
    zenith, zoe_id, zoe = add_tenant("Ž" * 100)
    confirm(ann)
    confirm(zoe)

    # Seven letters and one request of Zoe's own all want her one port.
    z_port = add_port(zenith, "Z")
    racers = [("/cross-connects", {"a_port_id": z_port, "z_contact_id": ann_id})]
    for n in range(7):
        asked = post(ann, "/cross-connects", {"a_port_id": add_port(acme, f"A{n}"), "z_contact_id": zoe_id})
        racers.append((f"/cross-connects/{asked['id']}/letter", {"z_port_id": z_port}))
    with concurrent.futures.ThreadPoolExecutor(8) as pool:
        replies = list(pool.map(lambda n: call(zoe, "POST", *racers[n], copy=n % 2), range(8)))
    assert sorted(status for status, _ in replies) == [201] + [409] * 7, replies
    winner = next(json.loads(text) for status, text in replies if status == 201)
    post(zoe, f"/cross-connects/{winner['id']}/cancel")

    order = post(ann, "/cross-connects", {"a_port_id": add_port(acme, "A"), "z_contact_id": zoe_id})["id"]
    post(zoe, f"/cross-connects/{order}/letter", {"z_port_id": z_port})
    assert [(row["work_order"], row["a_port"], row["z_port"]) for row in sheet()] == [(str(order), "A", "Z")]
    assert post(ADMIN, f"/work-orders/{order}/done")["status"] == "installed"
    assert sheet() == []

    for n in range(20):
        port = add_port(acme, f"RA{n}")
        race_handover(port, zenith, ann, "/cross-connects", {"a_port_id": port, "z_contact_id": zoe_id}, n / 10_000)
        order = post(ann, "/cross-connects", {"a_port_id": add_port(acme, f"RB{n}"), "z_contact_id": zoe_id})["id"]
        port = add_port(zenith, f"RZ{n}")
        race_handover(port, acme, zoe, f"/cross-connects/{order}/letter", {"z_port_id": port}, n / 10_000)
        post(zoe, f"/cross-connects/{order}/cancel")

    add_orders(ORDERS, ann_id, zoe_id, first_port=1000)
    began = time.monotonic()
    assert len(sheet()) == ORDERS
    print(f"the sheet took {time.monotonic() - began:.1f} s")
    assert hand_over(1000, zenith) == 409

    # A new token costs none of them, and the other copy won't take a letter from it.
    zoe = post(ADMIN, f"/accounts/{zoe_id}/token")["token"]
    order = post(ann, "/cross-connects", {"a_port_id": add_port(acme, "B"), "z_contact_id": zoe_id})["id"]
    status, text = call(zoe, "POST", f"/cross-connects/{order}/letter", {"z_port_id": add_port(zenith, "Y")}, copy=1)
    assert (status, json.loads(text)["code"]) == (403, "token_unconfirmed"), text
    assert len(sheet()) == ORDERS

    wait_for(all_is_mailed)
    psql("update outbox set not_before = now()")
    earlier = len(notices(ann))
    _, _, zak = add_tenant("Zak's")
    with concurrent.futures.ThreadPoolExecutor(1) as pool:
        began = time.monotonic()
        change = pool.submit(call, zoe, "PUT", "/me/email", {"email": "zoe@example.com"})
        time.sleep(0.5)
        confirm(zak)
        print(f"a code meanwhile took {time.monotonic() - began - 0.5:.1f} s")
        assert change.result()[0] == 200
    print(f"lapsing them all took {time.monotonic() - began:.1f} s")
    assert sheet() == []
    assert hand_over(1000, zenith) == 200

    for token in (ann, zoe):
        lapses = notices(token)[earlier:]
        assert len({notice["cross_connect_id"] for notice in lapses}) == len(lapses) == ORDERS
        assert {(notice["kind"], notice["lapse_reason"]) for notice in lapses} == {("lapsed", "address_changed")}
    wait_for(lambda: f"There are {ORDERS - 100} more in the portal" in logs())
    assert logs().count("lapsed, because") == 100 and logs().count(f"{ORDERS} notices about") == 1


with two_copies():
    check()
