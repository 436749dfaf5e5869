import test_tabs { css }
import server/scenarios
import ./applications { treasurer }
import ./cast { Cast, gather }
import ./main { play }
import ./offers { offer }
import ./parishes

with scenarios

test "a parish with an outside examiner needs no reviewer, until that's canceled" with test_tabs {
  play(() => {
    cast = gather()
    Cast { secretary, ann, bo, .. } = cast
    tab = secretary.open_tab("/parishes/{bo.parish_id}")
    tab.type("Or name an outside examiner", "Finch & Co")
    tab.click("Record")
    expect tab.is_visible("Finch & Co is examining the 2026 accounts, outside the scheme.")
    expect bo.client.open_tab("/").is_visible("Finch & Co is examining your 2026 accounts.")
    expect cast.ask(ann, bo) fails e and e.message == "Box has an outside examiner this year."

    tab.click("Parishes")
    expect tab.texts(css(".stats dd")) == ["3", "0", "0", "0 of 3"]
    expect tab.has_text(css("tbody tr:last-child"), "Finch & Co")
    tab.click("Box")
    tab.click("Cancel that")
    cast.ask(ann, bo)
    expect secretary.send(Server.outside.arrange(2026, bo.parish_id, "Finch & Co")) fails e
      and e.message == "Ann has already been asked to review Box."
  })
}

test "an outside examiner can't do three years running either" {
  play(() => {
    cast = gather(2024)
    Cast { secretary, di, .. } = cast
    for year in [2024, 2025] {
      secretary.send(Server.outside.arrange(year, di.parish_id, "J. Finch"))
      cast.open_next_year()
    }

    expect secretary.send(Server.outside.cancel(2025, di.parish_id)) fails e and e.kind is :invalid
    expect secretary.send(Server.outside.arrange(2026, di.parish_id, "j finch")) fails e
      and e.message.contains("third year running")
    expect di.client.send(Server.outside.arrange(2026, di.parish_id, "A Friend")) fails e
      and e.kind is :forbidden
    secretary.send(Server.outside.arrange(2026, di.parish_id, "M. Wren"))
  })
}

test "an outside examiner's third year is refused, though their initials are typed another way" {
  play(() => {
    cast = gather(2024)
    Cast { secretary, di, .. } = cast
    for year in [2024, 2025] {
      secretary.send(Server.outside.arrange(year, di.parish_id, "J.R. Finch"))
      cast.open_next_year()
    }

    expect secretary.send(Server.outside.arrange(2026, di.parish_id, "JR Finch")) fails e
      and e.message.contains("third year running")
  })
}

test "a treasurer isn't noted as an outside examiner, for a third year or for their own parish" {
  play(() => {
    cast = gather(2024)
    Cast { secretary, ann, bo, .. } = cast
    for _ in 0..2 {
      cast.finish(ann, bo)
      cast.open_next_year()
    }

    parish_id = each(copy bo.parish_id, copy ann.parish_id)
    expect secretary.send(Server.outside.arrange(2026, parish_id, "ann")) fails e
      and e.kind is :invalid
      and e.message.starts_with("A treasurer here has that name.")
    secretary.send(Server.outside.arrange(2026, parish_id, "Ann, of Finch & Co"))
  })
}

test "an outside examiner who becomes a treasurer isn't asked for a third year" {
  play(() => {
    cast = gather(2024)
    Cast { secretary, ann, bo, .. } = cast
    for year in [2024, 2025] {
      secretary.send(Server.outside.arrange(year, bo.parish_id, "Fay"))
      cast.open_next_year()
    }

    fay = treasurer(secretary, "Fay", "Fir", :small)
    offer(fay, 2)
    expect cast.ask(fay, bo) fails e and e.message.contains("third year running")
    cast.take_on(fay, ann)
  })
}

test "a parish's history has its outside examiners among its reviews, even once it's closed"
    with test_tabs {
  play(() => {
    cast = gather(2024)
    sam = cast.add_sam()
    Cast { secretary, ann, bo, di, .. } = cast
    (box, path) = (copy bo.parish_id, "/parishes/{bo.parish_id}")
    secretary.send(Server.outside.arrange(2024, box, "J. Finch"))
    cast.open_next_year()
    expect not bo.client.open_tab(path).is_visible("Nobody has yet.")
    cast.finish(ann, bo)
    cast.open_next_year()
    secretary.send(Server.outside.arrange(2026, box, "K. Wren"))
    secretary.send(Server.outside.cancel(2026, box))
    secretary.send(Server.outside.arrange(2026, box, "J. Finch"))

    for stage in 0..3 {
      if stage == 1 { cast.open_next_year() }
      if stage == 2 { secretary.send(Server.parishes.set_closed(box, true)) }
      for client in [copy bo.client, copy sam.client, copy secretary] {
        expect client.open_tab(path).texts(css(".history li")) == [
          "2026 accounts J. Finch Outside examiner",
          "2025 accounts Ann Confirmed",
          "2024 accounts J. Finch Outside examiner",
        ]
      }

      expect di.client.send(Server.parishes.one(box)) fails e and e.kind is :not_found
    }
  })
}
