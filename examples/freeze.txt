# An app freezes. Its second dump stops in the middle of a line.
dump 09:44:00
thread 1 blocked ui
  main
  waits cache
  at Cache.get
  at Screen.draw
thread 7 blocked sync
  holds cache
  waits db
  at Db.write
  at Sync.run
thread 8 running backup
  holds db
  at Db.copy
  at Backup.run
thread 20 idle pool-1
  at Queue.take
thread 21 idle pool-2
  at Queue.take
end

dump 09:44:05
thread 1 blocked ui
  main
  waits cache
  at Cache.get
  at Screen.draw
thread 7 blocked sync
  holds cache
  waits db
  at Db.write
  at Sync.run
thread 8 blocked backup
  holds db
  waits cache
  at Cache.flush
  at Backup.run
thread 20 blocked pool-1
  waits socket
  at Http.send
  at Uplo