dump 09:44:00: 5 threads
  main thread held up by backup #8
    ui #1 waits for cache
    sync #7 waits for db
  2 threads held up by backup #8 (unsure; 0 of them stuck)
    at Db.copy
    at Backup.run
  stack of 2 threads: pool-1 #20, pool-2 #21
    at Queue.take
  stack of 1 thread: ui #1
    at Cache.get
    at Screen.draw
  stack of 1 thread: sync #7
    at Db.write
    at Sync.run
  stack of 1 thread: backup #8
    at Db.copy
    at Backup.run

dump 09:44:05: 4 threads, cut short
  deadlock
    sync #7 waits for db
    backup #8 waits for cache
  main thread held up by the deadlock of sync #7, backup #8
    ui #1 waits for cache
    sync #7 waits for db
    backup #8 waits for cache
  3 threads held up by the deadlock of sync #7, backup #8 (unsure; 2 of them stuck)
  1 thread held up by the unknown owner of socket (unsure; 0 of them stuck)
  stack of 1 thread: ui #1
    at Cache.get
    at Screen.draw
  stack of 1 thread: sync #7
    at Db.write
    at Sync.run
  stack of 1 thread: backup #8
    at Cache.flush
    at Backup.run
  stack of 1 thread: pool-1 #20
    at Http.send
    (cut off)

