# A made-up morning on a two-head machine. Head 2 soaks each puck with its valve closed.
2027-01-08T07:00:00.000Z temp boiler 124.0
2027-01-08T07:00:20.000Z valve head1 open
2027-01-08T07:00:20.000Z pump on
2027-01-08T07:00:20.000Z temp head1 92.6
2027-01-08T07:00:20.500Z flow head1 8
2027-01-08T07:00:21.000Z flow head1 8
2027-01-08T07:00:21.500Z flow head1 8
2027-01-08T07:00:22.000Z flow head1 8
2027-01-08T07:00:22.500Z flow head1 8
2027-01-08T07:00:22.500Z temp head1 92.6
2027-01-08T07:00:23.000Z flow head1 9
2027-01-08T07:00:23.100Z flow head1 1
2027-01-08T07:00:23.100Z valve head1 closed
2027-01-08T07:00:23.100Z pump off
2027-01-08T07:00:30.000Z valve head1 open
2027-01-08T07:00:30.000Z pump on
2027-01-08T07:00:30.000Z temp head1 92.6
2027-01-08T07:00:30.500Z flow head1 8
2027-01-08T07:00:31.000Z flow head1 6
2027-01-08T07:00:31.500Z flow head1 7
2027-01-08T07:00:32.000Z flow head1 8
2027-01-08T07:00:32.500Z flow head1 7
2027-01-08T07:00:32.500Z temp head1 92.6
2027-01-08T07:00:33.000Z flow head1 3
2027-01-08T07:00:33.500Z flow head1 2
2027-01-08T07:00:34.000Z flow head1 1
2027-01-08T07:00:34.500Z flow head1 1
2027-01-08T07:00:35.000Z flow head1 1
2027-01-08T07:00:35.000Z temp head1 92.6
2027-01-08T07:00:35.500Z flow head1 1
2027-01-08T07:00:36.000Z flow head1 2
2027-01-08T07:00:36.500Z flow head1 1
2027-01-08T07:00:37.000Z flow head1 1
2027-01-08T07:00:37.500Z flow head1 1
2027-01-08T07:00:37.500Z temp head1 92.5
2027-01-08T07:00:38.000Z flow head1 2
2027-01-08T07:00:38.500Z flow head1 1
2027-01-08T07:00:39.000Z flow head1 1
2027-01-08T07:00:39.500Z flow head1 1
2027-01-08T07:00:40.000Z flow head1 2
2027-01-08T07:00:40.000Z temp head1 92.7
2027-01-08T07:00:40.500Z flow head1 1
2027-01-08T07:00:41.000Z flow head1 1
2027-01-08T07:00:41.500Z flow head1 2
2027-01-08T07:00:42.000Z flow head1 1
2027-01-08T07:00:42.500Z flow head1 1
2027-01-08T07:00:42.500Z temp head1 92.7
2027-01-08T07:00:43.000Z flow head1 2
2027-01-08T07:00:43.500Z flow head1 1
2027-01-08T07:00:44.000Z flow head1 2
2027-01-08T07:00:44.500Z flow head1 1
2027-01-08T07:00:45.000Z flow head1 1
2027-01-08T07:00:45.000Z valve head2 open
2027-01-08T07:00:45.000Z temp head1 92.7
2027-01-08T07:00:45.000Z temp head2 93.0
2027-01-08T07:00:45.500Z flow head1 2
2027-01-08T07:00:45.500Z flow head2 7
2027-01-08T07:00:46.000Z flow head1 1
2027-01-08T07:00:46.000Z flow head2 7
2027-01-08T07:00:46.500Z flow head1 1
2027-01-08T07:00:46.500Z flow head2 7
2027-01-08T07:00:47.000Z flow head1 1
2027-01-08T07:00:47.000Z flow head2 7
2027-01-08T07:00:47.500Z flow head1 1
2027-01-08T07:00:47.500Z flow head2 7
2027-01-08T07:00:47.500Z temp head1 92.7
2027-01-08T07:00:47.500Z temp head2 93.0
2027-01-08T07:00:47.600Z flow head2 1
2027-01-08T07:00:47.600Z valve head2 closed
2027-01-08T07:00:48.000Z flow head1 2
2027-01-08T07:00:48.500Z flow head1 1
2027-01-08T07:00:49.000Z flow head1 2
2027-01-08T07:00:49.500Z flow head1 1
2027-01-08T07:00:50.000Z flow head1 2
2027-01-08T07:00:50.000Z temp head1 92.6
2027-01-08T07:00:50.500Z flow head1 1
2027-01-08T07:00:51.000Z flow head1 2
2027-01-08T07:00:51.500Z flow head1 1
2027-01-08T07:00:52.000Z flow head1 2
2027-01-08T07:00:52.500Z flow head1 1
2027-01-08T07:00:52.500Z temp head1 92.5
2027-01-08T07:00:53.000Z flow head1 2
2027-01-08T07:00:53.500Z flow head1 1
2027-01-08T07:00:54.000Z flow head1 2
2027-01-08T07:00:54.500Z flow head1 2
2027-01-08T07:00:55.000Z flow head1 1
2027-01-08T07:00:55.000Z temp head1 92.5
2027-01-08T07:00:55.500Z flow head1 2
2027-01-08T07:00:56.000Z flow head1 2
2027-01-08T07:00:56.500Z flow head1 1
2027-01-08T07:00:57.000Z flow head1 2
2027-01-08T07:00:57.500Z flow head1 1
2027-01-08T07:00:57.500Z temp head1 92.5
2027-01-08T07:00:58.000Z flow head1 2
2027-01-08T07:00:58.500Z flow head1 2
2027-01-08T07:00:59.000Z flow head1 1
2027-01-08T07:00:59.500Z flow head1 2
2027-01-08T07:01:00.000Z flow head1 2
2027-01-08T07:01:00.000Z temp head1 92.7
2027-01-08T07:01:00.000Z temp boiler 124.0
2027-01-08T07:01:00.500Z flow head1 2
2027-01-08T07:01:00.850Z flow head1 1
2027-01-08T07:01:00.850Z valve head1 closed
2027-01-08T07:01:00.850Z pump off
2027-01-08T07:01:35.000Z valve head2 open
2027-01-08T07:01:35.000Z pump on
2027-01-08T07:01:35.000Z temp head2 93.0
2027-01-08T07:01:35.500Z flow head2 7
2027-01-08T07:01:36.000Z flow head2 8
2027-01-08T07:01:36.500Z flow head2 7
2027-01-08T07:01:37.000Z flow head2 7
2027-01-08T07:01:37.500Z flow head2 7
2027-01-08T07:01:37.500Z valve head2 closed
2027-01-08T07:01:37.500Z pump off
2027-01-08T07:01:42.500Z valve head2 open
2027-01-08T07:01:42.500Z pump on
2027-01-08T07:01:42.500Z temp head2 93.1
2027-01-08T07:01:43.000Z flow head2 4
2027-01-08T07:01:43.500Z flow head2 1
2027-01-08T07:01:44.000Z flow head2 1
2027-01-08T07:01:44.500Z flow head2 1
2027-01-08T07:01:45.000Z flow head2 1
2027-01-08T07:01:45.000Z temp head2 93.1
2027-01-08T07:01:45.500Z flow head2 2
2027-01-08T07:01:46.000Z flow head2 1
2027-01-08T07:01:46.500Z flow head2 1
2027-01-08T07:01:47.000Z flow head2 1
2027-01-08T07:01:47.500Z flow head2 2
2027-01-08T07:01:47.500Z temp head2 93.1
2027-01-08T07:01:48.000Z flow head2 1
2027-01-08T07:01:48.500Z flow head2 1
2027-01-08T07:01:49.000Z flow head2 2
2027-01-08T07:01:49.500Z flow head2 1
2027-01-08T07:01:50.000Z flow head2 1
2027-01-08T07:01:50.000Z temp head2 93.1
2027-01-08T07:01:50.500Z flow head2 2
2027-01-08T07:01:51.000Z flow head2 1
2027-01-08T07:01:51.500Z flow head2 1
2027-01-08T07:01:52.000Z flow head2 2
2027-01-08T07:01:52.500Z flow head2 1
2027-01-08T07:01:52.500Z temp head2 93.1
2027-01-08T07:01:53.000Z flow head2 1
2027-01-08T07:01:53.500Z flow head2 2
2027-01-08T07:01:54.000Z flow head2 1
2027-01-08T07:01:54.500Z flow head2 2
2027-01-08T07:01:55.000Z flow head2 1
2027-01-08T07:01:55.000Z temp head2 93.1
2027-01-08T07:01:55.500Z flow head2 1
2027-01-08T07:01:56.000Z flow head2 2
2027-01-08T07:01:56.500Z flow head2 1
2027-01-08T07:01:57.000Z flow head2 2
2027-01-08T07:01:57.500Z flow head2 1
2027-01-08T07:01:57.500Z temp head2 93.2
2027-01-08T07:01:58.000Z flow head2 2
2027-01-08T07:01:58.500Z flow head2 1
2027-01-08T07:01:59.000Z flow head2 2
2027-01-08T07:01:59.500Z flow head2 1
2027-01-08T07:02:00.000Z flow head2 2
2027-01-08T07:02:00.000Z temp head2 93.1
2027-01-08T07:02:00.000Z temp boiler 124.0
2027-01-08T07:02:00.500Z flow head2 1
2027-01-08T07:02:01.000Z flow head2 2
2027-01-08T07:02:01.500Z flow head2 1
2027-01-08T07:02:02.000Z flow head2 2
2027-01-08T07:02:02.500Z flow head2 2
2027-01-08T07:02:02.500Z temp head2 93.2
2027-01-08T07:02:03.000Z flow head2 1
2027-01-08T07:02:03.500Z flow head2 2
2027-01-08T07:02:04.000Z flow head2 2
2027-01-08T07:02:04.500Z flow head2 1
2027-01-08T07:02:05.000Z flow head2 2
2027-01-08T07:02:05.000Z temp head2 93.1
2027-01-08T07:02:05.500Z flow head2 1
2027-01-08T07:02:06.000Z flow head2 2
2027-01-08T07:02:06.500Z flow head2 2
2027-01-08T07:02:07.000Z flow head2 2
2027-01-08T07:02:07.500Z flow head2 1
2027-01-08T07:02:07.500Z temp head2 93.1
2027-01-08T07:02:08.000Z flow head2 2
2027-01-08T07:02:08.500Z flow head2 2
2027-01-08T07:02:09.000Z flow head2 1
2027-01-08T07:02:09.500Z flow head2 2
2027-01-08T07:02:09.900Z flow head2 2
2027-01-08T07:02:09.900Z valve head2 closed
2027-01-08T07:02:09.900Z pump off
2027-01-08T07:02:30.000Z valve head1 open
2027-01-08T07:02:30.000Z pump on
2027-01-08T07:02:30.000Z temp head1 92.6
2027-01-08T07:02:30.500Z flow head1 7
2027-01-08T07:02:31.000Z flow head1 7
2027-01-08T07:02:31.500Z flow head1 7
2027-01-08T07:02:32.000Z flow head1 7
2027-01-08T07:02:32.500Z flow head1 7
2027-01-08T07:02:32.500Z temp head1 92.7
2027-01-08T07:02:33.000Z flow head1 4
2027-01-08T07:02:33.500Z flow head1 1
2027-01-08T07:02:34.000Z flow head1 1
2027-01-08T07:02:34.500Z flow head1 1
2027-01-08T07:02:35.000Z flow head1 2
2027-01-08T07:02:35.000Z temp head1 92.6
2027-01-08T07:02:35.500Z flow head1 1
2027-01-08T07:02:36.000Z flow head1 1
2027-01-08T07:02:36.500Z flow head1 1
2027-01-08T07:02:37.000Z flow head1 1
2027-01-08T07:02:37.500Z flow head1 2
2027-01-08T07:02:37.500Z temp head1 92.5
2027-01-08T07:02:38.000Z flow head1 1
2027-01-08T07:02:38.500Z flow head1 1
2027-01-08T07:02:39.000Z flow head1 1
2027-01-08T07:02:39.500Z flow head1 2
2027-01-08T07:02:40.000Z flow head1 1
2027-01-08T07:02:40.000Z temp head1 92.6
2027-01-08T07:02:40.500Z flow head1 1
2027-01-08T07:02:41.000Z flow head1 2
2027-01-08T07:02:41.500Z flow head1 1
2027-01-08T07:02:42.000Z flow head1 1
2027-01-08T07:02:42.500Z flow head1 2
2027-01-08T07:02:42.500Z temp head1 92.6
2027-01-08T07:02:43.000Z flow head1 1
2027-01-08T07:02:43.500Z flow head1 1
2027-01-08T07:02:44.000Z flow head1 2
2027-01-08T07:02:44.500Z flow head1 1
2027-01-08T07:02:45.000Z flow head1 1
2027-01-08T07:02:45.000Z temp head1 92.6
2027-01-08T07:02:45.500Z flow head1 2
2027-01-08T07:02:46.000Z flow head1 1
2027-01-08T07:02:46.500Z flow head1 1
2027-01-08T07:02:47.000Z flow head1 2
2027-01-08T07:02:47.500Z flow head1 1
2027-01-08T07:02:47.500Z temp head1 92.5
2027-01-08T07:02:48.000Z flow head1 2
2027-01-08T07:02:48.500Z flow head1 1
2027-01-08T07:02:49.000Z flow head1 1
2027-01-08T07:02:49.500Z flow head1 2
2027-01-08T07:02:50.000Z flow head1 1
2027-01-08T07:02:50.000Z temp head1 92.5
2027-01-08T07:02:50.500Z flow head1 2
2027-01-08T07:02:51.000Z flow head1 1
2027-01-08T07:02:51.500Z flow head1 2
2027-01-08T07:02:52.000Z flow head1 1
2027-01-08T07:02:52.500Z flow head1 2
2027-01-08T07:02:52.500Z temp head1 92.5
2027-01-08T07:02:53.000Z flow head1 1
2027-01-08T07:02:53.500Z flow head1 2
2027-01-08T07:02:54.000Z flow head1 1
2027-01-08T07:02:54.500Z flow head1 2
2027-01-08T07:02:55.000Z flow head1 2
2027-01-08T07:02:55.000Z temp head1 92.6
2027-01-08T07:02:55.500Z flow head1 1
2027-01-08T07:02:56.000Z flow head1 2
2027-01-08T07:02:56.500Z flow head1 1
2027-01-08T07:02:57.000Z flow head1 2
2027-01-08T07:02:57.500Z flow head1 2
2027-01-08T07:02:57.500Z temp head1 92.6
2027-01-08T07:02:58.000Z flow head1 1
2027-01-08T07:02:58.500Z flow head1 2
2027-01-08T07:02:59.000Z flow head1 2
2027-01-08T07:02:59.500Z flow head1 1
2027-01-08T07:03:00.000Z flow head1 2
2027-01-08T07:03:00.000Z temp head1 92.6
2027-01-08T07:03:00.000Z temp boiler 124.0
2027-01-08T07:03:00.500Z flow head1 2
2027-01-08T07:03:01.000Z flow head1 1
2027-01-08T07:03:01.350Z flow head1 2
2027-01-08T07:03:01.350Z valve head1 closed
2027-01-08T07:03:01.350Z pump off
2027-01-08T07:03:35.000Z valve head1 open
2027-01-08T07:03:35.000Z pump on
2027-01-08T07:03:35.000Z temp head1 92.6
2027-01-08T07:03:35.500Z flow head1 7
2027-01-08T07:03:36.000Z flow head1 7
2027-01-08T07:03:36.500Z flow head1 7
2027-01-08T07:03:37.000Z flow head1 7
2027-01-08T07:03:37.500Z flow head1 8
2027-01-08T07:03:37.500Z temp head1 92.6
2027-01-08T07:03:38.000Z flow head1 3
2027-01-08T07:03:38.500Z flow head1 1
2027-01-08T07:03:39.000Z flow head1 1
2027-01-08T07:03:39.500Z flow head1 1
2027-01-08T07:03:40.000Z flow head1 2
2027-01-08T07:03:40.000Z temp head1 92.6
2027-01-08T07:03:40.500Z flow head1 1
2027-01-08T07:03:41.000Z flow head1 1
2027-01-08T07:03:41.500Z flow head1 2
2027-01-08T07:03:42.000Z flow head1 1
2027-01-08T07:03:42.500Z flow head1 1
2027-01-08T07:03:42.500Z temp head1 92.6
2027-01-08T07:03:43.000Z flow head1 2
2027-01-08T07:03:43.500Z flow head1 1
2027-01-08T07:03:44.000Z flow head1 1
2027-01-08T07:03:44.500Z flow head1 2
2027-01-08T07:03:45.000Z flow head1 1
2027-01-08T07:03:45.000Z temp head1 92.6
2027-01-08T07:03:45.500Z flow head1 2
2027-01-08T07:03:46.000Z flow head1 1
2027-01-08T07:03:46.500Z flow head1 1
2027-01-08T07:03:47.000Z flow head1 2
2027-01-08T07:03:47.500Z flow head1 1
2027-01-08T07:03:47.500Z temp head1 92.6
2027-01-08T07:03:48.000Z flow head1 2
2027-01-08T07:03:48.500Z flow head1 1
2027-01-08T07:03:49.000Z flow head1 2
2027-01-08T07:03:49.500Z flow head1 1
2027-01-08T07:03:50.000Z flow head1 2
2027-01-08T07:03:50.000Z temp head1 92.7
2027-01-08T07:03:50.500Z flow head1 1
2027-01-08T07:03:51.000Z flow head1 2
2027-01-08T07:03:51.500Z flow head1 2
2027-01-08T07:03:52.000Z flow head1 1
2027-01-08T07:03:52.500Z flow head1 2
2027-01-08T07:03:52.500Z temp head1 92.6
2027-01-08T07:03:53.000Z flow head1 1
2027-01-08T07:03:53.500Z flow head1 2
2027-01-08T07:03:54.000Z flow head1 1
2027-01-08T07:03:54.500Z flow head1 2
2027-01-08T07:03:55.000Z flow head1 2
2027-01-08T07:03:55.000Z temp head1 92.7
2027-01-08T07:03:55.500Z flow head1 1
2027-01-08T07:03:56.000Z flow head1 2
2027-01-08T07:03:56.500Z flow head1 2
2027-01-08T07:03:57.000Z flow head1 1
2027-01-08T07:03:57.500Z flow head1 2
2027-01-08T07:03:57.500Z temp head1 92.6
2027-01-08T07:03:58.000Z flow head1 2
2027-01-08T07:03:58.500Z flow head1 1
2027-01-08T07:03:59.000Z flow head1 2
2027-01-08T07:03:59.500Z flow head1 2
2027-01-08T07:04:00.000Z flow head1 2
2027-01-08T07:04:00.000Z temp head1 92.5
2027-01-08T07:04:00.000Z temp boiler 124.0
2027-01-08T07:04:00.500Z flow head1 2
2027-01-08T07:04:01.000Z flow head1 1
2027-01-08T07:04:01.500Z flow head1 2
2027-01-08T07:04:02.000Z flow head1 2
2027-01-08T07:04:02.500Z flow head1 2
2027-01-08T07:04:02.500Z temp head1 92.5
2027-01-08T07:04:03.000Z flow head1 2
2027-01-08T07:04:03.500Z flow head1 1
2027-01-08T07:04:04.000Z flow head1 2
2027-01-08T07:04:04.400Z flow head1 2
2027-01-08T07:04:04.400Z valve head1 closed
2027-01-08T07:04:04.400Z pump off
2027-01-08T07:04:50.000Z valve head1 open
2027-01-08T07:04:50.000Z pump on
2027-01-08T07:04:50.000Z temp head1 92.6
2027-01-08T07:04:50.500Z flow head1 7
2027-01-08T07:04:51.000Z flow head1 7
2027-01-08T07:04:51.500Z flow head1 8
2027-01-08T07:04:52.000Z flow head1 7
2027-01-08T07:04:52.500Z flow head1 7
2027-01-08T07:04:52.500Z temp head1 92.7
2027-01-08T07:04:53.000Z flow head1 3
2027-01-08T07:04:53.500Z flow head1 1
2027-01-08T07:04:54.000Z flow head1 2
2027-01-08T07:04:54.500Z flow head1 1
2027-01-08T07:04:55.000Z flow head1 1
2027-01-08T07:04:55.000Z temp head1 92.6
2027-01-08T07:04:55.500Z flow head1 1
2027-01-08T07:04:56.000Z flow head1 2
2027-01-08T07:04:56.500Z flow head1 1
2027-01-08T07:04:57.000Z flow head1 1
2027-01-08T07:04:57.500Z flow head1 2
2027-01-08T07:04:57.500Z temp head1 92.6
2027-01-08T07:04:58.000Z flow head1 1
2027-01-08T07:04:58.500Z flow head1 1
2027-01-08T07:04:59.000Z flow head1 2
2027-01-08T07:04:59.500Z flow head1 1
2027-01-08T07:05:00.000Z flow head1 1
2027-01-08T07:05:00.000Z temp head1 92.5
2027-01-08T07:05:00.000Z temp boiler 124.0
2027-01-08T07:05:00.500Z flow head1 2
2027-01-08T07:05:01.000Z flow head1 1
2027-01-08T07:05:01.000Z valve head2 open
2027-01-08T07:05:01.500Z flow head1 1
2027-01-08T07:05:01.500Z flow head2 6
2027-01-08T07:05:02.000Z flow head1 2
2027-01-08T07:05:02.000Z flow head2 6
2027-01-08T07:05:02.500Z flow head1 1
2027-01-08T07:05:02.500Z flow head2 6
2027-01-08T07:05:02.500Z temp head1 92.5
2027-01-08T07:05:02.500Z temp head2 93.0
2027-01-08T07:05:03.000Z flow head1 1
2027-01-08T07:05:03.000Z flow head2 6
2027-01-08T07:05:03.500Z flow head1 1
2027-01-08T07:05:03.500Z flow head2 6
2027-01-08T07:05:03.500Z valve head2 closed
2027-01-08T07:05:04.000Z flow head1 2
2027-01-08T07:05:04.500Z flow head1 1
2027-01-08T07:05:05.000Z flow head1 2
2027-01-08T07:05:05.000Z temp head1 92.5
2027-01-08T07:05:05.500Z flow head1 1
2027-01-08T07:05:06.000Z flow head1 2
2027-01-08T07:05:06.500Z flow head1 1
2027-01-08T07:05:07.000Z flow head1 2
2027-01-08T07:05:07.500Z flow head1 1
2027-01-08T07:05:07.500Z temp head1 92.6
2027-01-08T07:05:08.000Z flow head1 2
2027-01-08T07:05:08.500Z flow head1 1
2027-01-08T07:05:08.500Z valve head2 open
2027-01-08T07:05:09.000Z flow head1 2
2027-01-08T07:05:09.000Z flow head2 6
2027-01-08T07:05:09.500Z flow head1 1
2027-01-08T07:05:09.500Z flow head2 3
2027-01-08T07:05:10.000Z flow head1 1
2027-01-08T07:05:10.000Z flow head2 1
2027-01-08T07:05:10.000Z temp head1 92.6
2027-01-08T07:05:10.000Z temp head2 93.2
2027-01-08T07:05:10.500Z flow head1 2
2027-01-08T07:05:10.500Z flow head2 1
2027-01-08T07:05:11.000Z flow head1 1
2027-01-08T07:05:11.000Z flow head2 1
2027-01-08T07:05:11.500Z flow head1 2
2027-01-08T07:05:11.500Z flow head2 1
2027-01-08T07:05:12.000Z flow head1 1
2027-01-08T07:05:12.000Z flow head2 1
2027-01-08T07:05:12.500Z flow head1 1
2027-01-08T07:05:12.500Z flow head2 1
2027-01-08T07:05:12.500Z temp head1 92.6
2027-01-08T07:05:12.500Z temp head2 93.2
2027-01-08T07:05:13.000Z flow head1 2
2027-01-08T07:05:13.000Z flow head2 1
2027-01-08T07:05:13.500Z flow head1 1
2027-01-08T07:05:13.500Z flow head2 1
2027-01-08T07:05:14.000Z flow head1 2
2027-01-08T07:05:14.000Z flow head2 1
2027-01-08T07:05:14.500Z flow head1 1
2027-01-08T07:05:14.500Z flow head2 1
2027-01-08T07:05:15.000Z flow head1 2
2027-01-08T07:05:15.000Z flow head2 1
2027-01-08T07:05:15.000Z temp head1 92.5
2027-01-08T07:05:15.000Z temp head2 93.1
2027-01-08T07:05:15.500Z flow head1 1
2027-01-08T07:05:15.500Z flow head2 2
2027-01-08T07:05:16.000Z flow head1 1
2027-01-08T07:05:16.000Z flow head2 1
2027-01-08T07:05:16.500Z flow head1 2
2027-01-08T07:05:16.500Z flow head2 1
2027-01-08T07:05:17.000Z flow head1 1
2027-01-08T07:05:17.000Z flow head2 1
2027-01-08T07:05:17.500Z flow head1 2
2027-01-08T07:05:17.500Z flow head2 1
2027-01-08T07:05:17.500Z temp head1 92.7
2027-01-08T07:05:17.500Z temp head2 93.2
2027-01-08T07:05:18.000Z flow head1 1
2027-01-08T07:05:18.000Z flow head2 1
2027-01-08T07:05:18.500Z flow head1 2
2027-01-08T07:05:18.500Z flow head2 1
2027-01-08T07:05:19.000Z flow head1 1
2027-01-08T07:05:19.000Z flow head2 1
2027-01-08T07:05:19.500Z flow head1 2
2027-01-08T07:05:19.500Z flow head2 2
2027-01-08T07:05:20.000Z flow head1 1
2027-01-08T07:05:20.000Z flow head2 1
2027-01-08T07:05:20.000Z temp head1 92.6
2027-01-08T07:05:20.000Z temp head2 93.1
2027-01-08T07:05:20.500Z flow head1 2
2027-01-08T07:05:20.500Z flow head2 1
2027-01-08T07:05:21.000Z flow head1 2
2027-01-08T07:05:21.000Z flow head2 1
2027-01-08T07:05:21.400Z flow head1 1
2027-01-08T07:05:21.400Z valve head1 closed
2027-01-08T07:05:21.500Z flow head2 1
2027-01-08T07:05:22.000Z flow head2 2
2027-01-08T07:05:22.500Z flow head2 1
2027-01-08T07:05:22.500Z temp head2 93.0
2027-01-08T07:05:23.000Z flow head2 2
2027-01-08T07:05:23.500Z flow head2 1
2027-01-08T07:05:24.000Z flow head2 2
2027-01-08T07:05:24.500Z flow head2 1
2027-01-08T07:05:25.000Z flow head2 2
2027-01-08T07:05:25.000Z temp head2 93.0
2027-01-08T07:05:25.500Z flow head2 1
2027-01-08T07:05:26.000Z flow head2 2
2027-01-08T07:05:26.500Z flow head2 1
2027-01-08T07:05:27.000Z flow head2 2
2027-01-08T07:05:27.500Z flow head2 1
2027-01-08T07:05:27.500Z temp head2 93.1
2027-01-08T07:05:28.000Z flow head2 2
2027-01-08T07:05:28.500Z flow head2 1
2027-01-08T07:05:29.000Z flow head2 2
2027-01-08T07:05:29.500Z flow head2 1
2027-01-08T07:05:30.000Z flow head2 2
2027-01-08T07:05:30.000Z temp head2 93.1
2027-01-08T07:05:30.500Z flow head2 2
2027-01-08T07:05:31.000Z flow head2 1
2027-01-08T07:05:31.500Z flow head2 2
2027-01-08T07:05:32.000Z flow head2 2
2027-01-08T07:05:32.500Z flow head2 1
2027-01-08T07:05:32.500Z temp head2 93.2
2027-01-08T07:05:33.000Z flow head2 2
2027-01-08T07:05:33.500Z flow head2 2
2027-01-08T07:05:34.000Z flow head2 1
2027-01-08T07:05:34.500Z flow head2 2
2027-01-08T07:05:35.000Z flow head2 2
2027-01-08T07:05:35.000Z temp head2 93.1
2027-01-08T07:05:35.500Z flow head2 2
2027-01-08T07:05:36.000Z flow head2 1
2027-01-08T07:05:36.500Z flow head2 2
2027-01-08T07:05:37.000Z flow head2 2
2027-01-08T07:05:37.500Z flow head2 2
2027-01-08T07:05:37.500Z temp head2 93.1
2027-01-08T07:05:38.000Z flow head2 1
2027-01-08T07:05:38.150Z flow head2 1
2027-01-08T07:05:38.150Z valve head2 closed
2027-01-08T07:05:38.150Z pump off
2027-01-08T07:06:00.000Z temp boiler 124.0
2027-01-08T07:06:20.000Z valve head1 open
2027-01-08T07:06:20.000Z pump on
2027-01-08T07:06:20.000Z temp head1 92.5
2027-01-08T07:06:20.000Z temp boiler 124.0
2027-01-08T07:06:20.500Z flow head1 7
2027-01-08T07:06:21.000Z flow head1 7
2027-01-08T07:06:21.500Z flow head1 7
2027-01-08T07:06:22.000Z flow head1 7
2027-01-08T07:06:22.000Z temp boiler 124.0
2027-01-08T07:06:22.500Z flow head1 7
2027-01-08T07:06:22.500Z temp head1 92.6
2027-01-08T07:06:23.000Z flow head1 4
2027-01-08T07:06:23.500Z flow head1 1
2027-01-08T07:06:24.000Z flow head1 1
2027-01-08T07:06:24.000Z temp boiler 124.0
2027-01-08T07:06:24.500Z flow head1 2
2027-01-08T07:06:25.000Z flow head1 1
2027-01-08T07:06:25.000Z temp head1 92.6
2027-01-08T07:06:25.500Z flow head1 1
2027-01-08T07:06:26.000Z flow head1 1
2027-01-08T07:06:26.000Z temp boiler 124.0
2027-01-08T07:06:26.500Z flow head1 1
2027-01-08T07:06:27.000Z flow head1 2
2027-01-08T07:06:27.500Z flow head1 1
2027-01-08T07:06:27.500Z temp head1 92.7
2027-01-08T07:06:28.000Z flow head1 1
2027-01-08T07:06:28.000Z temp boiler 123.6
2027-01-08T07:06:28.500Z flow head1 1
2027-01-08T07:06:29.000Z flow head1 2
2027-01-08T07:06:29.500Z flow head1 1
2027-01-08T07:06:30.000Z flow head1 1
2027-01-08T07:06:30.000Z temp head1 92.5
2027-01-08T07:06:30.000Z temp boiler 123.1
2027-01-08T07:06:30.500Z flow head1 2
2027-01-08T07:06:31.000Z flow head1 1
2027-01-08T07:06:31.500Z flow head1 1
2027-01-08T07:06:32.000Z flow head1 2
2027-01-08T07:06:32.000Z temp boiler 122.7
2027-01-08T07:06:32.500Z flow head1 1
2027-01-08T07:06:32.500Z temp head1 92.4
2027-01-08T07:06:33.000Z flow head1 1
2027-01-08T07:06:33.500Z flow head1 2
2027-01-08T07:06:34.000Z flow head1 1
2027-01-08T07:06:34.000Z temp boiler 122.3
2027-01-08T07:06:34.500Z flow head1 1
2027-01-08T07:06:35.000Z flow head1 2
2027-01-08T07:06:35.000Z temp head1 92.3
2027-01-08T07:06:35.500Z flow head1 1
2027-01-08T07:06:36.000Z flow head1 2
2027-01-08T07:06:36.000Z temp boiler 121.7
2027-01-08T07:06:36.500Z flow head1 1
2027-01-08T07:06:37.000Z flow head1 1
2027-01-08T07:06:37.500Z flow head1 2
2027-01-08T07:06:37.500Z temp head1 92.1
2027-01-08T07:06:38.000Z flow head1 1
2027-01-08T07:06:38.000Z temp boiler 121.3
2027-01-08T07:06:38.500Z flow head1 2
2027-01-08T07:06:39.000Z flow head1 1
2027-01-08T07:06:39.500Z flow head1 2
2027-01-08T07:06:40.000Z flow head1 1
2027-01-08T07:06:40.000Z temp head1 91.9
2027-01-08T07:06:40.000Z temp boiler 120.9
2027-01-08T07:06:40.500Z flow head1 2
2027-01-08T07:06:41.000Z flow head1 1
2027-01-08T07:06:41.500Z flow head1 2
2027-01-08T07:06:42.000Z flow head1 1
2027-01-08T07:06:42.000Z temp boiler 120.5
2027-01-08T07:06:42.500Z flow head1 2
2027-01-08T07:06:42.500Z temp head1 91.8
2027-01-08T07:06:43.000Z flow head1 1
2027-01-08T07:06:43.500Z flow head1 2
2027-01-08T07:06:44.000Z flow head1 1
2027-01-08T07:06:44.000Z temp boiler 120.0
2027-01-08T07:06:44.500Z flow head1 2
2027-01-08T07:06:45.000Z flow head1 2
2027-01-08T07:06:45.000Z temp head1 91.5
2027-01-08T07:06:45.500Z flow head1 1
2027-01-08T07:06:46.000Z flow head1 2
2027-01-08T07:06:46.000Z temp boiler 119.6
2027-01-08T07:06:46.500Z flow head1 2
2027-01-08T07:06:47.000Z flow head1 1
2027-01-08T07:06:47.500Z flow head1 2
2027-01-08T07:06:47.500Z temp head1 91.4
2027-01-08T07:06:48.000Z flow head1 1
2027-01-08T07:06:48.000Z temp boiler 119.2
2027-01-08T07:06:48.500Z flow head1 2
2027-01-08T07:06:49.000Z flow head1 2
2027-01-08T07:06:49.500Z flow head1 2
2027-01-08T07:06:50.000Z flow head1 1
2027-01-08T07:06:50.000Z temp head1 91.1
2027-01-08T07:06:50.000Z temp boiler 119.4
2027-01-08T07:06:50.500Z flow head1 2
2027-01-08T07:06:50.600Z valve head1 closed
2027-01-08T07:06:50.600Z pump off
2027-01-08T07:06:52.000Z temp boiler 119.7
2027-01-08T07:06:54.000Z temp boiler 119.9
2027-01-08T07:06:56.000Z temp boiler 120.1
2027-01-08T07:06:58.000Z temp boiler 120.4
2027-01-08T07:07:00.000Z temp boiler 120.7
2027-01-08T07:07:02.000Z temp boiler 120.8
2027-01-08T07:07:04.000Z temp boiler 121.1
2027-01-08T07:07:06.000Z temp boiler 121.4
2027-01-08T07:07:08.000Z temp boiler 121.5
2027-01-08T07:07:10.000Z temp boiler 121.8
2027-01-08T07:07:12.000Z temp boiler 122.1
2027-01-08T07:07:14.000Z temp boiler 122.3
2027-01-08T07:07:16.000Z temp boiler 122.6
2027-01-08T07:07:18.000Z temp boiler 122.8
2027-01-08T07:07:20.000Z temp boiler 123.0
2027-01-08T07:07:22.000Z temp boiler 123.3
2027-01-08T07:07:24.000Z temp boiler 123.5
2027-01-08T07:07:26.000Z temp boiler 123.6
2027-01-08T07:07:28.000Z temp boiler 123.8
2027-01-08T07:07:30.000Z valve head1 open
2027-01-08T07:07:30.000Z pump on
2027-01-08T07:07:30.000Z temp head1 91.9
2027-01-08T07:07:30.000Z temp boiler 123.9
2027-01-08T07:07:30.500Z flow head1 7
2027-01-08T07:07:31.000Z flow head1 8
2027-01-08T07:07:31.500Z flow head1 7
2027-01-08T07:07:32.000Z flow head1 7
2027-01-08T07:07:32.000Z temp boiler 123.9
2027-01-08T07:07:32.500Z flow head1 8
2027-01-08T07:07:32.500Z temp head1 92.0
2027-01-08T07:07:33.000Z flow head1 2
2027-01-08T07:07:33.500Z flow head1 2
2027-01-08T07:07:34.000Z flow head1 1
2027-01-08T07:07:34.500Z flow head1 1
2027-01-08T07:07:35.000Z flow head1 1
2027-01-08T07:07:35.000Z temp head1 92.1
2027-01-08T07:07:35.500Z flow head1 1
2027-01-08T07:07:36.000Z flow head1 2
2027-01-08T07:07:36.500Z flow head1 1
2027-01-08T07:07:37.000Z flow head1 1
2027-01-08T07:07:37.500Z flow head1 1
2027-01-08T07:07:37.500Z temp head1 92.3
2027-01-08T07:07:38.000Z flow head1 2
2027-01-08T07:07:38.500Z flow head1 1
2027-01-08T07:07:39.000Z flow head1 1
2027-01-08T07:07:39.500Z flow head1 1
2027-01-08T07:07:40.000Z flow head1 2
2027-01-08T07:07:40.000Z temp head1 92.3
2027-01-08T07:07:40.500Z flow head1 1
2027-01-08T07:07:41.000Z flow head1 1
2027-01-08T07:07:41.000Z valve refill open
2027-01-08T07:07:41.500Z flow head1 1
2027-01-08T07:07:42.000Z flow head1 1
2027-01-08T07:07:42.000Z temp boiler 123.6
2027-01-08T07:07:42.500Z flow head1 1
2027-01-08T07:07:42.500Z temp head1 92.3
2027-01-08T07:07:43.500Z flow head1 1
2027-01-08T07:07:44.000Z flow head1 1
2027-01-08T07:07:44.000Z temp boiler 122.9
2027-01-08T07:07:44.500Z flow head1 1
2027-01-08T07:07:45.000Z temp head1 92.3
2027-01-08T07:07:45.500Z flow head1 1
2027-01-08T07:07:46.000Z flow head1 1
2027-01-08T07:07:46.000Z temp boiler 122.3
2027-01-08T07:07:46.500Z flow head1 1
2027-01-08T07:07:47.500Z flow head1 1
2027-01-08T07:07:47.500Z temp head1 92.2
2027-01-08T07:07:48.000Z flow head1 1
2027-01-08T07:07:48.000Z valve refill closed
2027-01-08T07:07:48.000Z temp boiler 121.6
2027-01-08T07:07:48.500Z flow head1 1
2027-01-08T07:07:49.000Z flow head1 2
2027-01-08T07:07:49.500Z flow head1 1
2027-01-08T07:07:50.000Z flow head1 2
2027-01-08T07:07:50.000Z temp head1 92.1
2027-01-08T07:07:50.000Z temp boiler 121.8
2027-01-08T07:07:50.500Z flow head1 1
2027-01-08T07:07:51.000Z flow head1 1
2027-01-08T07:07:51.500Z flow head1 2
2027-01-08T07:07:52.000Z flow head1 1
2027-01-08T07:07:52.000Z temp boiler 122.1
2027-01-08T07:07:52.500Z flow head1 2
2027-01-08T07:07:52.500Z temp head1 91.9
2027-01-08T07:07:53.000Z flow head1 1
2027-01-08T07:07:53.500Z flow head1 2
2027-01-08T07:07:54.000Z flow head1 1
2027-01-08T07:07:54.000Z temp boiler 122.2
2027-01-08T07:07:54.500Z flow head1 2
2027-01-08T07:07:55.000Z flow head1 1
2027-01-08T07:07:55.000Z temp head1 92.0
2027-01-08T07:07:55.500Z flow head1 2
2027-01-08T07:07:56.000Z flow head1 2
2027-01-08T07:07:56.000Z temp boiler 122.5
2027-01-08T07:07:56.500Z flow head1 1
2027-01-08T07:07:57.000Z flow head1 2
2027-01-08T07:07:57.500Z flow head1 1
2027-01-08T07:07:57.500Z temp head1 91.8
2027-01-08T07:07:58.000Z flow head1 2
2027-01-08T07:07:58.000Z temp boiler 122.7
2027-01-08T07:07:58.500Z flow head1 2
2027-01-08T07:07:59.000Z flow head1 1
2027-01-08T07:07:59.500Z flow head1 2
2027-01-08T07:08:00.000Z flow head1 1
2027-01-08T07:08:00.000Z temp head1 92.0
2027-01-08T07:08:00.000Z temp boiler 123.0
2027-01-08T07:08:00.500Z flow head1 2
2027-01-08T07:08:01.000Z flow head1 2
2027-01-08T07:08:01.500Z flow head1 2
2027-01-08T07:08:02.000Z flow head1 1
2027-01-08T07:08:02.000Z temp boiler 123.2
2027-01-08T07:08:02.500Z flow head1 2
2027-01-08T07:08:02.500Z temp head1 91.9
2027-01-08T07:08:03.000Z flow head1 2
2027-01-08T07:08:03.500Z flow head1 1
2027-01-08T07:08:04.000Z flow head1 2
2027-01-08T07:08:04.000Z temp boiler 123.4
2027-01-08T07:08:04.500Z flow head1 2
2027-01-08T07:08:04.600Z valve head1 closed
2027-01-08T07:08:04.600Z pump off
2027-01-08T07:08:06.000Z temp boiler 123.6
2027-01-08T07:08:08.000Z temp boiler 123.7
2027-01-08T07:08:10.000Z temp boiler 123.8
2027-01-08T07:08:12.000Z temp boiler 123.9
2027-01-08T07:08:40.000Z valve head2 open
2027-01-08T07:08:40.000Z pump on
2027-01-08T07:08:40.000Z temp head2 93.0
2027-01-08T07:08:40.500Z flow head2 7
2027-01-08T07:08:41.000Z flow head2 8
2027-01-08T07:08:41.500Z flow head2 7
2027-01-08T07:08:42.000Z flow head2 7
2027-01-08T07:08:42.500Z flow head2 8
2027-01-08T07:08:42.500Z valve head2 closed
2027-01-08T07:08:42.500Z pump off
2027-01-08T07:08:47.500Z valve head2 open
2027-01-08T07:08:47.500Z pump on
2027-01-08T07:08:47.500Z temp head2 93.1
2027-01-08T07:08:48.000Z flow head2 3
2027-01-08T07:08:48.500Z flow head2 1
2027-01-08T07:08:49.000Z flow head2 1
2027-01-08T07:08:49.500Z flow head2 1
2027-01-08T07:08:50.000Z flow head2 2
2027-01-08T07:08:50.000Z temp head2 93.0
2027-01-08T07:08:50.500Z flow head2 1
2027-01-08T07:08:51.000Z flow head2 1
2027-01-08T07:08:51.500Z flow head2 2
2027-01-08T07:08:52.000Z flow head2 1
2027-01-08T07:08:52.500Z flow head2 1
2027-01-08T07:08:52.500Z temp head2 93.0
2027-01-08T07:08:53.000Z flow head2 2
2027-01-08T07:08:53.500Z flow head2 1
2027-01-08T07:08:54.000Z flow head2 1
2027-01-08T07:08:54.500Z flow head2 2
2027-01-08T07:08:55.000Z flow head2 1
2027-01-08T07:08:55.000Z temp head2 93.0
2027-01-08T07:08:55.500Z flow head2 2
2027-01-08T07:08:56.000Z flow head2 1
2027-01-08T07:08:56.500Z flow head2 1
2027-01-08T07:08:57.000Z flow head2 2
2027-01-08T07:08:57.500Z flow head2 1
2027-01-08T07:08:57.500Z temp head2 93.0
2027-01-08T07:08:58.000Z flow head2 2
2027-01-08T07:08:58.500Z flow head2 1
2027-01-08T07:08:59.000Z flow head2 2
2027-01-08T07:08:59.500Z flow head2 1
2027-01-08T07:09:00.000Z flow head2 2
2027-01-08T07:09:00.000Z temp head2 93.0
2027-01-08T07:09:00.000Z temp boiler 124.0
2027-01-08T07:09:00.500Z flow head2 1
2027-01-08T07:09:01.000Z flow head2 2
2027-01-08T07:09:01.500Z flow head2 1
2027-01-08T07:09:02.000Z flow head2 2
2027-01-08T07:09:02.500Z flow head2 2
2027-01-08T07:09:02.500Z temp head2 93.2
2027-01-08T07:09:03.000Z flow head2 1
2027-01-08T07:09:03.500Z flow head2 2
2027-01-08T07:09:04.000Z flow head2 1
2027-01-08T07:09:04.500Z flow head2 2
2027-01-08T07:09:05.000Z flow head2 2
2027-01-08T07:09:05.000Z temp head2 93.1
2027-01-08T07:09:05.500Z flow head2 1
2027-01-08T07:09:06.000Z flow head2 2
2027-01-08T07:09:06.500Z flow head2 2
2027-01-08T07:09:07.000Z flow head2 1
2027-01-08T07:09:07.500Z flow head2 2
2027-01-08T07:09:07.500Z temp head2 93.0
2027-01-08T07:09:08.000Z flow head2 2
2027-01-08T07:09:08.500Z flow head2 1
2027-01-08T07:09:09.000Z flow head2 2
2027-01-08T07:09:09.500Z flow head2 2
2027-01-08T07:09:10.000Z flow head2 2
2027-01-08T07:09:10.000Z temp head2 93.0
2027-01-08T07:09:10.500Z flow head2 1
2027-01-08T07:09:11.000Z flow head2 2
2027-01-08T07:09:11.500Z flow head2 2
2027-01-08T07:09:12.000Z flow head2 2
2027-01-08T07:09:12.500Z flow head2 2
2027-01-08T07:09:12.500Z temp head2 93.2
2027-01-08T07:09:13.000Z flow head2 1
2027-01-08T07:09:13.500Z flow head2 2
2027-01-08T07:09:14.000Z flow head2 2
2027-01-08T07:09:14.350Z flow head2 1
2027-01-08T07:09:14.350Z valve head2 closed
2027-01-08T07:09:14.350Z pump off
2027-01-08T07:10:00.000Z valve head2 open
2027-01-08T07:10:00.000Z pump on
2027-01-08T07:10:00.000Z temp head2 93.2
2027-01-08T07:10:00.000Z temp boiler 124.0
2027-01-08T07:10:00.500Z flow head2 8
2027-01-08T07:10:01.000Z flow head2 7
2027-01-08T07:10:01.500Z flow head2 6
2027-01-08T07:10:02.000Z flow head2 8
2027-01-08T07:10:02.500Z temp head2 93.1
2027-01-08T07:10:05.000Z temp head2 93.1
2027-01-08T07:10:07.000Z valve head2 closed
2027-01-08T07:10:07.000Z pump off
2027-01-08T07:10:15.000Z valve head2 open
2027-01-08T07:10:15.000Z pump on
2027-01-08T07:10:15.000Z temp head2 93.1
2027-01-08T07:10:15.500Z flow head2 7
2027-01-08T07:10:16.000Z flow head2 7
2027-01-08T07:10:16.500Z flow head2 7
2027-01-08T07:10:17.000Z flow head2 6
2027-01-08T07:10:17.500Z flow head2 1
2027-01-08T07:10:17.500Z temp head2 93.0
2027-01-08T07:10:20.000Z temp head2 93.1
2027-01-08T07:10:22.000Z valve head2 closed
2027-01-08T07:10:22.000Z pump off
2027-01-08T07:10:30.000Z valve head2 open
2027-01-08T07:10:30.000Z pump on
2027-01-08T07:10:30.000Z temp head2 93.2
2027-01-08T07:10:30.500Z flow head2 7
2027-01-08T07:10:31.000Z flow head2 7
2027-01-08T07:10:31.500Z flow head2 7
2027-01-08T07:10:32.000Z flow head2 7
2027-01-08T07:10:32.500Z temp head2 93.1
2027-01-08T07:10:35.000Z temp head2 93.1
2027-01-08T07:10:37.000Z valve head2 closed
2027-01-08T07:10:37.000Z pump off
2027-01-08T07:10:45.000Z valve head2 open
2027-01-08T07:10:45.000Z pump on
2027-01-08T07:10:45.000Z temp head2 93.0
2027-01-08T07:10:45.500Z flow head2 7
2027-01-08T07:10:46.000Z flow head2 7
2027-01-08T07:10:46.500Z flow head2 7
2027-01-08T07:10:47.000Z flow head2 7
2027-01-08T07:10:47.500Z flow head2 1
2027-01-08T07:10:47.500Z temp head2 93.0
2027-01-08T07:10:50.000Z temp head2 93.1
2027-01-08T07:10:52.000Z valve head2 closed
2027-01-08T07:10:52.000Z pump off
2027-01-08T07:11:00.000Z valve head2 open
2027-01-08T07:11:00.000Z pump on
2027-01-08T07:11:00.000Z temp head2 93.2
2027-01-08T07:11:00.000Z temp boiler 124.0
2027-01-08T07:11:00.500Z flow head2 7
2027-01-08T07:11:01.000Z flow head2 6
2027-01-08T07:11:01.500Z flow head2 7
2027-01-08T07:11:02.000Z flow head2 7
2027-01-08T07:11:02.500Z flow head2 1
2027-01-08T07:11:02.500Z temp head2 93.2
2027-01-08T07:11:05.000Z temp head2 93.1
2027-01-08T07:11:07.000Z valve head2 closed
2027-01-08T07:11:07.000Z pump off
2027-01-08T07:11:30.000Z valve head2 open
2027-01-08T07:11:30.000Z pump on
2027-01-08T07:11:30.000Z temp head2 93.1
2027-01-08T07:11:30.500Z flow head2 8
2027-01-08T07:11:31.000Z flow head2 8
2027-01-08T07:11:31.500Z flow head2 8
2027-01-08T07:11:32.000Z flow head2 8
2027-01-08T07:11:32.500Z flow head2 9
2027-01-08T07:11:32.500Z temp head2 93.1
2027-01-08T07:11:33.000Z flow head2 8
2027-01-08T07:11:33.500Z flow head2 8
2027-01-08T07:11:34.000Z flow head2 8
2027-01-08T07:11:34.500Z flow head2 9
2027-01-08T07:11:35.000Z flow head2 8
2027-01-08T07:11:35.000Z valve head2 closed
2027-01-08T07:11:35.000Z pump off
2027-01-08T07:12:00.000Z temp boiler 124.0
2027-01-08T07:13:00.000Z temp boiler 124.0
2027-01-08T07:14:00.000Z temp boiler 124.0
2027-01-08T07:15:00.000Z temp boiler 124.0
2027-01-08T07:15:00.000Z flow head2 1
2027-01-08T07:15:03.000Z flow head2 1
2027-01-08T07:15:06.500Z flow head2 1
2027-01-08T07:16:00.000Z temp boiler 124.0
2027-01-08T07:17:00.000Z temp boiler 124.0
2027-01-08T07:18:00.000Z temp boiler 124.0
2027-01-08T07:19:00.000Z temp boiler 124.0
2027-01-08T07:20:00.000Z temp boiler 124.0
2027-01-08T07:21:00.000Z valve head1 open
2027-01-08T07:21:00.000Z pump on
2027-01-08T07:21:00.000Z temp head1 96.1
2027-01-08T07:21:00.000Z temp boiler 124.0
2027-01-08T07:21:00.500Z flow head1 7
2027-01-08T07:21:01.000Z flow head1 8
2027-01-08T07:21:01.500Z flow head1 7
2027-01-08T07:21:02.000Z flow head1 7
2027-01-08T07:21:02.500Z flow head1 7
2027-01-08T07:21:02.500Z temp head1 95.5
2027-01-08T07:21:03.000Z flow head1 4
2027-01-08T07:21:03.500Z flow head1 1
2027-01-08T07:21:04.000Z flow head1 1
2027-01-08T07:21:04.500Z flow head1 1
2027-01-08T07:21:05.000Z flow head1 2
2027-01-08T07:21:05.000Z temp head1 95.0
2027-01-08T07:21:05.500Z flow head1 1
2027-01-08T07:21:06.000Z flow head1 1
2027-01-08T07:21:06.500Z flow head1 1
2027-01-08T07:21:07.000Z flow head1 2
2027-01-08T07:21:07.500Z flow head1 1
2027-01-08T07:21:07.500Z temp head1 94.6
2027-01-08T07:21:08.000Z flow head1 2
2027-01-08T07:21:08.500Z flow head1 1
2027-01-08T07:21:09.000Z flow head1 1
2027-01-08T07:21:09.500Z flow head1 2
2027-01-08T07:21:10.000Z flow head1 1
2027-01-08T07:21:10.000Z temp head1 94.1
2027-01-08T07:21:10.500Z flow head1 1
2027-01-08T07:21:11.000Z flow head1 2
2027-01-08T07:21:11.500Z flow head1 1
2027-01-08T07:21:12.000Z flow head1 2
2027-01-08T07:21:12.500Z flow head1 1
2027-01-08T07:21:12.500Z temp head1 93.9
2027-01-08T07:21:13.000Z flow head1 2
2027-01-08T07:21:13.500Z flow head1 1
2027-01-08T07:21:14.000Z flow head1 1
2027-01-08T07:21:14.500Z flow head1 2
2027-01-08T07:21:15.000Z flow head1 2
2027-01-08T07:21:15.000Z temp head1 93.6
2027-01-08T07:21:15.500Z flow head1 1
2027-01-08T07:21:16.000Z flow head1 1
2027-01-08T07:21:16.500Z flow head1 2
2027-01-08T07:21:17.000Z flow head1 2
2027-01-08T07:21:17.500Z flow head1 1
2027-01-08T07:21:17.500Z temp head1 93.5
2027-01-08T07:21:18.000Z flow head1 2
2027-01-08T07:21:18.500Z flow head1 1
2027-01-08T07:21:19.000Z flow head1 2
2027-01-08T07:21:19.500Z flow head1 2
2027-01-08T07:21:20.000Z flow head1 1
2027-01-08T07:21:20.000Z temp head1 93.2
2027-01-08T07:21:20.500Z flow head1 2
2027-01-08T07:21:21.000Z flow head1 2
2027-01-08T07:21:21.500Z flow head1 1
2027-01-08T07:21:22.000Z flow head1 2
2027-01-08T07:21:22.500Z flow head1 1
2027-01-08T07:21:22.500Z temp head1 93.1
2027-01-08T07:21:23.000Z flow head1 2
2027-01-08T07:21:23.500Z flow head1 2
2027-01-08T07:21:24.000Z flow head1 2
2027-01-08T07:21:24.500Z flow head1 1
2027-01-08T07:21:25.000Z flow head1 2
2027-01-08T07:21:25.000Z temp head1 93.0
2027-01-08T07:21:25.500Z flow head1 2
2027-01-08T07:21:26.000Z flow head1 2
2027-01-08T07:21:26.500Z flow head1 1
2027-01-08T07:21:27.000Z flow head1 2
2027-01-08T07:21:27.500Z flow head1 2
2027-01-08T07:21:27.500Z temp head1 93.0
2027-01-08T07:21:28.000Z flow head1 2
2027-01-08T07:21:28.500Z flow head1 2
2027-01-08T07:21:28.900Z flow head1 1
2027-01-08T07:21:28.900Z valve head1 closed
2027-01-08T07:21:28.900Z pump off
