stet 56 sha384:658c0ceddce032c2ec93ad0d6c2df790ca35b82e3f3ce2910de0543e517042ed50e513aa28f6096ac7d51be6bb79e9c1

// The sites that the page may load from or send to. It checks each address against this as it runs (stet doc NEEDS, Pages).
limits site
  may connect to self
  // The office reorders and suggests from its cards alone, so it may call nothing that knows a real shelf.
  only site/src/floor/, site/src/season/, site/src/ui/ may use site/src/floor/
  only site/src/season/, site/src/ui/, site/src/app may use site/src/season/, site/src/ui/
  // No file may both give advice and read a shelf, so never put one on both of these lines.
  only site/src/season/routine, site/src/ui/clock, site/src/ui/lead_rows, site/src/ui/rounds, site/src/ui/verdict, site/src/ui/wall may use site/src/season/advice.stet
  only site/src/season/credit, site/src/ui/bin_sheet, site/src/ui/book_rows, site/src/ui/counter, site/src/ui/pile, site/src/ui/report, site/src/ui/stock_chart may use site/src/floor/peek.stet
  // Nor can a file get round those, by asking the watch itself or by asking a file that peeks.
  only site/src/floor/stockroom, site/src/season/advice, site/src/ui/guide, site/src/ui/words may use site/src/office/watch.stet
  only site/src/floor/walk_outs, site/src/office/watch, site/src/season/advice, site/src/season/season, site/src/ui/lead_rows, site/src/ui/words may use site/src/office/lead.stet
  only site/src/ui/book_rows may use site/src/season/credit.stet
  only site/src/ui/books may use site/src/ui/book_rows.stet
  // Whatever is added to the floor is closed to the page, so a new method can't leak a shelf.
  only site/src/floor/, site/src/season/season may use site/src/floor/ except site/src/floor/peek.stet, site/src/floor/stockroom.Stockroom.bin, site/src/floor/bin.Bin.recorded_history
  // A count or a sale would give a shelf away even on a copy, so few files may make one.
  only site/src/season/diary, site/src/season/routine, site/src/ui/session may use site/src/season/season.Season.run_errand, site/src/season/season.Season.advance, site/src/season/season.Season.run_until, site/src/season/routine.Routine.do_rounds, site/src/season/routine.Routine.begin_hour, site/src/season/routine.Routine.play
  only site/src/ui/save may use site/src/season/diary.Diary.replay
  // The season is only saved by the session that changes it, and only replaced by a save.
  only site/src/ui/session may use site/src/ui/save.load, site/src/ui/save.write, site/src/ui/save.write_new_season
  only site/src/ui/save may use site/src/ui/session.reload

ui site/
