import test_tabs { css }
import server/scenarios
import server/scenarios { wait }
import ./bench { codes_in, locking, record_sevens }
import ./main { play }
import ./orders { Lab, open_lab }
import ./people { id_of }
import ./workshop { label_all }

with scenarios

fn deliver_and_lock(lab: Lab, id: Str) {
  label_all(lab.tom, id)
  lab.tom.send(Server.workshop.deliver(id))
  record_sevens(lab, codes_in(lab, id))
  lab.ann.send(locking(lab, id))
}

// ## Through the page

test "a researcher who invited a second address of her own is shown up above the results"
    with test_tabs {
  play(() => {
    lab = open_lab()
    id = lab.order()
    lab.manager.send(Server.people.set_role(lab.ann_id, :manager))
    wait(1h)
    lab.ann.send(Server.people.invite("tom", "ann2@example.com", :technician))
    lab.ann.send(Server.people.set_role(id_of(lab.ann, "ann2"), :researcher))
    deliver_and_lock(lab, id)

    for person in [copy lab.ann, copy lab.tom, copy lab.manager] {
      tab = person.open_tab("/sets/{id}")
      expect tab.is_visible("Who could see the key")
      expect tab.texts(css(".key-access .name")) == ["tom", "tom"]
      expect tab.texts(css(".key-access .email")) == ["tom@example.com", "ann2@example.com"]
      expect tab.texts(css(".key-access .began")) == ["Invited by ann, Mar 1, 2027, 10:00 AM"]
      expect tab.texts(css(".key-access .danger"))
        == ["ann, who ordered this set, gave this account its access."]

      warning = "This set may not have been blind."
      (above, some(below)) = tab.screen().cut_text("Download CSV") else panic("it has no results")
      expect above.contains(warning) and not below.contains(warning)
    }
  })
}
