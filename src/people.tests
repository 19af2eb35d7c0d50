import test_tabs { open_tab }
import server/scenarios { anonymous, checkpoint, wait }
import ./account
import ./helpers { id_of, invited, mailed_code, signed_in }
import ./main { play }
import ./people
import ./reset
import ./roles { Role }

test "an admin invites someone as secretary, demotes them, and disables them"
    with scenarios, test_tabs {
  play(() => {
    (office, since) = (signed_in("admin").open_tab("/account"), checkpoint())
    office.click("People")
    office.click("Invite someone")
    office.type("Their name", "ann")
    office.type("Their email", "ann@example.com")
    office.type("Their role", "secretary")
    office.click("Invite")
    anonymous().send(Server.reset.set_password(mailed_code("ann", since), "a-password"))

    ann = signed_in("ann")
    expect ann.send(Server.people.list()).size == 2
    office.click("Change ann@example.com")
    office.click("Make swimmer")
    expect ann.send(Server.people.list()) fails e and e.kind is :forbidden
    office.click("Change ann@example.com")
    office.click("Disable")
    expect ann.send(Server.people.list()) fails e and e.kind is :signed_out
  })
}

test "a secretary can't give a role, or change their equals or an admin" with scenarios {
  play(() => {
    ((ann, _), _) = (invited("ann", :secretary), invited("bo", :secretary))
    inviting = Server.people.invite("cy", "cy@example.com", :secretary)
    expect ann.send(inviting) fails e and e.kind is :forbidden
    for person in ann.send(Server.people.list()) {
      expect ann.send(Server.people.set_disabled(person.id, true)) fails e and e.kind is :forbidden
    }
  })
}

test "a secretary resends a swimmer's invitation, but not a secretary's or an admin's"
    with scenarios {
  play(() => {
    (admin, (ann, _), role) = (signed_in("admin"), invited("ann", :secretary), Role.all[each(0..3)])
    admin.send(Server.people.invite("Bo", "bo@example.com", role))
    resending = Server.people.resend(id_of(admin, "bo"))
    expect ann.post_call(resending).status() == if role is :swimmer { 200 } else { 403 }
    admin.send(resending)
  })
}

test "an admin can disable another, even the first, but not themselves" with scenarios {
  play(() => {
    ((ann, ann_id), first) = (invited("ann", :admin), signed_in("admin"))
    ann.send(Server.people.set_disabled(id_of(ann, "admin"), true))
    expect first.send(Server.people.list()) fails e and e.kind is :signed_out
    expect ann.send(Server.people.set_disabled(ann_id, true)) fails e and e.kind is :forbidden
  })
}

test "an invitation that has expired can be sent again" with scenarios, test_tabs {
  play(() => {
    admin = signed_in("admin")
    first = checkpoint()
    admin.send(Server.people.invite("Ann", "ann@example.com", :swimmer))
    wait(24h * 23 + 1h)
    expect anonymous()
        .send(Server.reset.set_password(mailed_code("ann", first), "a-password")) fails e
      and e.message.contains("expired")

    (tab, since) = (admin.open_tab("/people"), checkpoint())
    tab.click("Change ann@example.com")
    tab.click("Resend the invitation")
    anonymous().send(Server.reset.set_password(mailed_code("ann", since), "a-password"))
    expect signed_in("ann").send(Server.account.my_name()) == "Ann"
  })
}

type Meanwhile = nothing | demoted | promoted | renamed | disabled | deleted | accepted

test "resending an invitation changes no account, whatever has happened since it was shown"
    with scenarios, test_tabs {
  play(() => {
    (admin, first) = (signed_in("admin"), checkpoint())
    admin.send(Server.people.invite("Ann", "ann@example.com", :secretary))
    (id, code) = (id_of(admin, "ann"), mailed_code("ann", first))
    tab = admin.open_tab("/people")
    tab.click("Change ann@example.com")
    tab.set_network(:late_request(10s))
    tab.click("Resend the invitation")

    meanwhile = Meanwhile.all[each(0..7)]
    match meanwhile {
      :nothing => {}
      :demoted => admin.send(Server.people.set_role(id, :swimmer))
      :promoted => admin.send(Server.people.set_role(id, :admin))
      :renamed => admin.send(Server.people.invite("Anni", "ann@example.com", :secretary))
      :disabled => admin.send(Server.people.set_disabled(id, true))
      :deleted => admin.send(Server.people.withdraw(id))
      :accepted => anonymous().send(Server.reset.set_password(code, "a-password"))
    }

    wait(5s)
    (accounts, since) = (admin.send(Server.people.list()), checkpoint())
    wait(30s)
    expect admin.send(Server.people.list()) == accounts
    expect since.outgoing_calls("MAIL").is_empty()
      == (meanwhile is :disabled | :deleted | :accepted)
  })
}
