stet 55 sha384:26ddffcae810c9e652173bd82c143449b901fbec22662ef3d37be99e9c436ea6b13803723d2f2c6d0cbd96cded67af8a

// All that this program may access.
limits src/main.stet
  may listen on ($HOST or 127.0.0.1):($PORT or 8080)
  may connect to $DATABASE_URL
  may connect to $SMTP

  // One file says which rows a statement can reach.
  only src/access may use server/tables
  only src/ledger may use src/access.new_awards, src/access.new_categories
  only src/ledger may use src/access.awards_for_ledger, src/access.transfers_for_ledger
  only src/ledger may use src/access.amendments_for_ledger, src/access.lines_for_ledger
  only src/mail_queue, src/mail_sending may use src/access.transfers_for_mail
  only src/mail_queue, src/mail_sending may use src/access.amendments_for_mail
  only src/mail_sending may use src/access.awards_for_mail, src/access.lines_for_mail
  only src/ledger may use db.unchecked
