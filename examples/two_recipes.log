# A made-up café with two recipes. Only the smaller shots are made while milk is steamed.
2027-01-08T07:00:00.000Z pump off
2027-01-08T07:00:00.000Z valve head1 open
2027-01-08T07:00:00.000Z pump on
2027-01-08T07:00:00.500Z flow head1 7
2027-01-08T07:00:01.000Z flow head1 7
2027-01-08T07:00:01.500Z flow head1 7
2027-01-08T07:00:02.000Z flow head1 7
2027-01-08T07:00:02.500Z flow head1 7
2027-01-08T07:00:03.000Z flow head1 7
2027-01-08T07:00:03.500Z flow head1 1
2027-01-08T07:00:04.000Z flow head1 2
2027-01-08T07:00:04.500Z flow head1 2
2027-01-08T07:00:05.000Z flow head1 1
2027-01-08T07:00:05.500Z flow head1 2
2027-01-08T07:00:06.000Z flow head1 2
2027-01-08T07:00:06.500Z flow head1 2
2027-01-08T07:00:07.000Z flow head1 1
2027-01-08T07:00:07.500Z flow head1 2
2027-01-08T07:00:08.000Z flow head1 2
2027-01-08T07:00:08.500Z flow head1 1
2027-01-08T07:00:09.000Z flow head1 2
2027-01-08T07:00:09.500Z flow head1 2
2027-01-08T07:00:10.000Z flow head1 2
2027-01-08T07:00:10.000Z temp head1 92.0
2027-01-08T07:00:10.500Z flow head1 1
2027-01-08T07:00:11.000Z flow head1 2
2027-01-08T07:00:11.500Z flow head1 2
2027-01-08T07:00:12.000Z flow head1 1
2027-01-08T07:00:12.500Z flow head1 2
2027-01-08T07:00:13.000Z flow head1 2
2027-01-08T07:00:13.500Z flow head1 2
2027-01-08T07:00:14.000Z flow head1 1
2027-01-08T07:00:14.500Z flow head1 2
2027-01-08T07:00:15.000Z flow head1 2
2027-01-08T07:00:15.500Z flow head1 2
2027-01-08T07:00:16.000Z flow head1 1
2027-01-08T07:00:16.500Z flow head1 2
2027-01-08T07:00:17.000Z flow head1 2
2027-01-08T07:00:17.500Z flow head1 1
2027-01-08T07:00:18.000Z flow head1 2
2027-01-08T07:00:18.500Z flow head1 2
2027-01-08T07:00:19.000Z flow head1 2
2027-01-08T07:00:19.500Z flow head1 1
2027-01-08T07:00:20.000Z flow head1 2
2027-01-08T07:00:20.500Z flow head1 2
2027-01-08T07:00:21.000Z flow head1 1
2027-01-08T07:00:21.500Z flow head1 2
2027-01-08T07:00:22.000Z flow head1 2
2027-01-08T07:00:22.500Z flow head1 2
2027-01-08T07:00:23.000Z flow head1 1
2027-01-08T07:00:23.500Z flow head1 2
2027-01-08T07:00:24.000Z flow head1 2
2027-01-08T07:00:24.500Z flow head1 1
2027-01-08T07:00:25.000Z flow head1 2
2027-01-08T07:00:25.500Z flow head1 2
2027-01-08T07:00:26.000Z flow head1 2
2027-01-08T07:00:26.500Z flow head1 1
2027-01-08T07:00:27.000Z flow head1 2
2027-01-08T07:00:27.500Z flow head1 2
2027-01-08T07:00:28.000Z flow head1 2
2027-01-08T07:00:28.000Z valve head1 closed
2027-01-08T07:00:28.000Z pump off
2027-01-08T07:02:00.000Z valve head1 open
2027-01-08T07:02:00.000Z pump on
2027-01-08T07:02:00.500Z flow head1 7
2027-01-08T07:02:01.000Z flow head1 7
2027-01-08T07:02:01.500Z flow head1 7
2027-01-08T07:02:02.000Z flow head1 7
2027-01-08T07:02:02.500Z flow head1 7
2027-01-08T07:02:03.000Z flow head1 7
2027-01-08T07:02:03.500Z flow head1 1
2027-01-08T07:02:04.000Z flow head1 2
2027-01-08T07:02:04.500Z flow head1 2
2027-01-08T07:02:05.000Z flow head1 1
2027-01-08T07:02:05.500Z flow head1 2
2027-01-08T07:02:06.000Z flow head1 2
2027-01-08T07:02:06.500Z flow head1 2
2027-01-08T07:02:07.000Z flow head1 1
2027-01-08T07:02:07.500Z flow head1 2
2027-01-08T07:02:08.000Z flow head1 2
2027-01-08T07:02:08.500Z flow head1 1
2027-01-08T07:02:09.000Z flow head1 2
2027-01-08T07:02:09.500Z flow head1 2
2027-01-08T07:02:10.000Z flow head1 2
2027-01-08T07:02:10.000Z temp head1 92.6
2027-01-08T07:02:10.500Z flow head1 1
2027-01-08T07:02:11.000Z flow head1 2
2027-01-08T07:02:11.500Z flow head1 2
2027-01-08T07:02:12.000Z flow head1 1
2027-01-08T07:02:12.500Z flow head1 2
2027-01-08T07:02:13.000Z flow head1 2
2027-01-08T07:02:13.500Z flow head1 2
2027-01-08T07:02:14.000Z flow head1 1
2027-01-08T07:02:14.500Z flow head1 2
2027-01-08T07:02:15.000Z flow head1 2
2027-01-08T07:02:15.500Z flow head1 2
2027-01-08T07:02:16.000Z flow head1 1
2027-01-08T07:02:16.500Z flow head1 2
2027-01-08T07:02:17.000Z flow head1 2
2027-01-08T07:02:17.500Z flow head1 1
2027-01-08T07:02:18.000Z flow head1 2
2027-01-08T07:02:18.500Z flow head1 2
2027-01-08T07:02:19.000Z flow head1 2
2027-01-08T07:02:19.500Z flow head1 1
2027-01-08T07:02:20.000Z flow head1 2
2027-01-08T07:02:20.500Z flow head1 2
2027-01-08T07:02:21.000Z flow head1 1
2027-01-08T07:02:21.500Z flow head1 2
2027-01-08T07:02:22.000Z flow head1 2
2027-01-08T07:02:22.500Z flow head1 2
2027-01-08T07:02:23.000Z flow head1 1
2027-01-08T07:02:23.500Z flow head1 2
2027-01-08T07:02:24.000Z flow head1 2
2027-01-08T07:02:24.500Z flow head1 1
2027-01-08T07:02:25.000Z flow head1 2
2027-01-08T07:02:25.500Z flow head1 2
2027-01-08T07:02:26.000Z flow head1 2
2027-01-08T07:02:26.500Z flow head1 1
2027-01-08T07:02:27.000Z flow head1 2
2027-01-08T07:02:27.500Z flow head1 2
2027-01-08T07:02:28.000Z flow head1 2
2027-01-08T07:02:28.000Z valve head1 closed
2027-01-08T07:02:28.000Z pump off
2027-01-08T07:04:00.000Z valve head1 open
2027-01-08T07:04:00.000Z pump on
2027-01-08T07:04:00.500Z flow head1 7
2027-01-08T07:04:01.000Z flow head1 7
2027-01-08T07:04:01.500Z flow head1 7
2027-01-08T07:04:02.000Z flow head1 7
2027-01-08T07:04:02.500Z flow head1 7
2027-01-08T07:04:03.000Z flow head1 7
2027-01-08T07:04:03.500Z flow head1 1
2027-01-08T07:04:04.000Z flow head1 1
2027-01-08T07:04:04.500Z flow head1 1
2027-01-08T07:04:05.000Z flow head1 1
2027-01-08T07:04:05.500Z flow head1 1
2027-01-08T07:04:06.000Z flow head1 1
2027-01-08T07:04:06.500Z flow head1 1
2027-01-08T07:04:07.000Z flow head1 1
2027-01-08T07:04:07.500Z flow head1 1
2027-01-08T07:04:08.000Z flow head1 2
2027-01-08T07:04:08.500Z flow head1 1
2027-01-08T07:04:09.000Z flow head1 1
2027-01-08T07:04:09.500Z flow head1 1
2027-01-08T07:04:10.000Z flow head1 1
2027-01-08T07:04:10.000Z temp head1 92.4
2027-01-08T07:04:10.500Z flow head1 1
2027-01-08T07:04:11.000Z flow head1 1
2027-01-08T07:04:11.500Z flow head1 1
2027-01-08T07:04:12.000Z flow head1 1
2027-01-08T07:04:12.500Z flow head1 2
2027-01-08T07:04:13.000Z flow head1 1
2027-01-08T07:04:13.500Z flow head1 1
2027-01-08T07:04:14.000Z flow head1 1
2027-01-08T07:04:14.500Z flow head1 1
2027-01-08T07:04:15.000Z flow head1 1
2027-01-08T07:04:15.500Z flow head1 1
2027-01-08T07:04:16.000Z flow head1 1
2027-01-08T07:04:16.500Z flow head1 1
2027-01-08T07:04:17.000Z flow head1 1
2027-01-08T07:04:17.500Z flow head1 2
2027-01-08T07:04:18.000Z flow head1 1
2027-01-08T07:04:18.500Z flow head1 1
2027-01-08T07:04:19.000Z flow head1 1
2027-01-08T07:04:19.500Z flow head1 1
2027-01-08T07:04:20.000Z flow head1 1
2027-01-08T07:04:20.500Z flow head1 1
2027-01-08T07:04:21.000Z flow head1 1
2027-01-08T07:04:21.500Z flow head1 1
2027-01-08T07:04:22.000Z flow head1 2
2027-01-08T07:04:22.000Z valve head1 closed
2027-01-08T07:04:22.000Z pump off
2027-01-08T07:06:00.000Z valve head1 open
2027-01-08T07:06:00.000Z pump on
2027-01-08T07:06:00.500Z flow head1 7
2027-01-08T07:06:01.000Z flow head1 7
2027-01-08T07:06:01.500Z flow head1 7
2027-01-08T07:06:02.000Z flow head1 7
2027-01-08T07:06:02.500Z flow head1 7
2027-01-08T07:06:03.000Z flow head1 7
2027-01-08T07:06:03.500Z flow head1 1
2027-01-08T07:06:04.000Z flow head1 2
2027-01-08T07:06:04.500Z flow head1 1
2027-01-08T07:06:05.000Z flow head1 2
2027-01-08T07:06:05.500Z flow head1 2
2027-01-08T07:06:06.000Z flow head1 1
2027-01-08T07:06:06.500Z flow head1 2
2027-01-08T07:06:07.000Z flow head1 2
2027-01-08T07:06:07.500Z flow head1 1
2027-01-08T07:06:08.000Z flow head1 2
2027-01-08T07:06:08.500Z flow head1 2
2027-01-08T07:06:09.000Z flow head1 1
2027-01-08T07:06:09.500Z flow head1 2
2027-01-08T07:06:10.000Z flow head1 2
2027-01-08T07:06:10.000Z temp head1 92.8
2027-01-08T07:06:10.500Z flow head1 1
2027-01-08T07:06:11.000Z flow head1 2
2027-01-08T07:06:11.500Z flow head1 2
2027-01-08T07:06:12.000Z flow head1 1
2027-01-08T07:06:12.500Z flow head1 2
2027-01-08T07:06:13.000Z flow head1 2
2027-01-08T07:06:13.500Z flow head1 1
2027-01-08T07:06:14.000Z flow head1 2
2027-01-08T07:06:14.500Z flow head1 2
2027-01-08T07:06:15.000Z flow head1 1
2027-01-08T07:06:15.500Z flow head1 2
2027-01-08T07:06:16.000Z flow head1 2
2027-01-08T07:06:16.500Z flow head1 1
2027-01-08T07:06:17.000Z flow head1 2
2027-01-08T07:06:17.500Z flow head1 1
2027-01-08T07:06:18.000Z flow head1 2
2027-01-08T07:06:18.500Z flow head1 2
2027-01-08T07:06:19.000Z flow head1 1
2027-01-08T07:06:19.500Z flow head1 2
2027-01-08T07:06:20.000Z flow head1 2
2027-01-08T07:06:20.500Z flow head1 1
2027-01-08T07:06:21.000Z flow head1 2
2027-01-08T07:06:21.500Z flow head1 2
2027-01-08T07:06:22.000Z flow head1 1
2027-01-08T07:06:22.500Z flow head1 2
2027-01-08T07:06:23.000Z flow head1 2
2027-01-08T07:06:23.500Z flow head1 1
2027-01-08T07:06:24.000Z flow head1 2
2027-01-08T07:06:24.500Z flow head1 2
2027-01-08T07:06:25.000Z flow head1 1
2027-01-08T07:06:25.500Z flow head1 2
2027-01-08T07:06:26.000Z flow head1 2
2027-01-08T07:06:26.500Z flow head1 1
2027-01-08T07:06:27.000Z flow head1 2
2027-01-08T07:06:27.500Z flow head1 2
2027-01-08T07:06:28.000Z flow head1 1
2027-01-08T07:06:28.500Z flow head1 2
2027-01-08T07:06:29.000Z flow head1 2
2027-01-08T07:06:29.000Z valve head1 closed
2027-01-08T07:06:29.000Z pump off
2027-01-08T07:08:00.000Z valve head1 open
2027-01-08T07:08:00.000Z pump on
2027-01-08T07:08:00.500Z flow head1 7
2027-01-08T07:08:01.000Z flow head1 7
2027-01-08T07:08:01.500Z flow head1 7
2027-01-08T07:08:02.000Z flow head1 7
2027-01-08T07:08:02.500Z flow head1 7
2027-01-08T07:08:03.000Z flow head1 7
2027-01-08T07:08:03.500Z flow head1 1
2027-01-08T07:08:04.000Z flow head1 1
2027-01-08T07:08:04.500Z flow head1 1
2027-01-08T07:08:05.000Z flow head1 1
2027-01-08T07:08:05.500Z flow head1 1
2027-01-08T07:08:06.000Z flow head1 1
2027-01-08T07:08:06.500Z flow head1 1
2027-01-08T07:08:07.000Z flow head1 1
2027-01-08T07:08:07.500Z flow head1 1
2027-01-08T07:08:08.000Z flow head1 1
2027-01-08T07:08:08.500Z flow head1 1
2027-01-08T07:08:09.000Z flow head1 1
2027-01-08T07:08:09.500Z flow head1 1
2027-01-08T07:08:10.000Z flow head1 1
2027-01-08T07:08:10.000Z temp head1 92.6
2027-01-08T07:08:10.500Z flow head1 1
2027-01-08T07:08:11.000Z flow head1 1
2027-01-08T07:08:11.500Z flow head1 1
2027-01-08T07:08:12.000Z flow head1 1
2027-01-08T07:08:12.500Z flow head1 1
2027-01-08T07:08:13.000Z flow head1 2
2027-01-08T07:08:13.500Z flow head1 1
2027-01-08T07:08:14.000Z flow head1 1
2027-01-08T07:08:14.500Z flow head1 1
2027-01-08T07:08:15.000Z flow head1 1
2027-01-08T07:08:15.500Z flow head1 1
2027-01-08T07:08:16.000Z flow head1 1
2027-01-08T07:08:16.500Z flow head1 1
2027-01-08T07:08:17.000Z flow head1 1
2027-01-08T07:08:17.500Z flow head1 1
2027-01-08T07:08:18.000Z flow head1 1
2027-01-08T07:08:18.500Z flow head1 1
2027-01-08T07:08:19.000Z flow head1 1
2027-01-08T07:08:19.500Z flow head1 1
2027-01-08T07:08:20.000Z flow head1 1
2027-01-08T07:08:20.500Z flow head1 1
2027-01-08T07:08:21.000Z flow head1 1
2027-01-08T07:08:21.500Z flow head1 1
2027-01-08T07:08:22.000Z flow head1 1
2027-01-08T07:08:22.500Z flow head1 1
2027-01-08T07:08:23.000Z flow head1 2
2027-01-08T07:08:23.000Z valve head1 closed
2027-01-08T07:08:23.000Z pump off
2027-01-08T07:10:00.000Z valve head1 open
2027-01-08T07:10:00.000Z pump on
2027-01-08T07:10:00.500Z flow head1 7
2027-01-08T07:10:01.000Z flow head1 7
2027-01-08T07:10:01.500Z flow head1 7
2027-01-08T07:10:02.000Z flow head1 7
2027-01-08T07:10:02.500Z flow head1 7
2027-01-08T07:10:03.000Z flow head1 7
2027-01-08T07:10:03.500Z flow head1 1
2027-01-08T07:10:04.000Z flow head1 1
2027-01-08T07:10:04.500Z flow head1 1
2027-01-08T07:10:05.000Z flow head1 1
2027-01-08T07:10:05.000Z valve wand1 open
2027-01-08T07:10:05.500Z flow head1 1
2027-01-08T07:10:06.000Z flow head1 1
2027-01-08T07:10:06.500Z flow head1 1
2027-01-08T07:10:07.000Z flow head1 1
2027-01-08T07:10:07.500Z flow head1 1
2027-01-08T07:10:08.000Z flow head1 1
2027-01-08T07:10:08.500Z flow head1 1
2027-01-08T07:10:09.000Z flow head1 1
2027-01-08T07:10:09.500Z flow head1 1
2027-01-08T07:10:10.000Z flow head1 1
2027-01-08T07:10:10.000Z temp head1 91.9
2027-01-08T07:10:10.500Z flow head1 1
2027-01-08T07:10:11.000Z flow head1 1
2027-01-08T07:10:11.500Z flow head1 1
2027-01-08T07:10:12.000Z flow head1 1
2027-01-08T07:10:12.500Z flow head1 1
2027-01-08T07:10:13.000Z flow head1 2
2027-01-08T07:10:13.500Z flow head1 1
2027-01-08T07:10:14.000Z flow head1 1
2027-01-08T07:10:14.500Z flow head1 1
2027-01-08T07:10:15.000Z flow head1 1
2027-01-08T07:10:15.500Z flow head1 1
2027-01-08T07:10:16.000Z flow head1 1
2027-01-08T07:10:16.500Z flow head1 1
2027-01-08T07:10:17.000Z flow head1 1
2027-01-08T07:10:17.500Z flow head1 1
2027-01-08T07:10:18.000Z flow head1 1
2027-01-08T07:10:18.500Z flow head1 1
2027-01-08T07:10:19.000Z flow head1 1
2027-01-08T07:10:19.500Z flow head1 1
2027-01-08T07:10:20.000Z flow head1 1
2027-01-08T07:10:20.000Z valve wand1 closed
2027-01-08T07:10:20.500Z flow head1 1
2027-01-08T07:10:21.000Z flow head1 1
2027-01-08T07:10:21.500Z flow head1 1
2027-01-08T07:10:22.000Z flow head1 1
2027-01-08T07:10:22.500Z flow head1 1
2027-01-08T07:10:23.000Z flow head1 2
2027-01-08T07:10:23.000Z valve head1 closed
2027-01-08T07:10:23.000Z pump off
2027-01-08T07:12:00.000Z valve head1 open
2027-01-08T07:12:00.000Z pump on
2027-01-08T07:12:00.500Z flow head1 7
2027-01-08T07:12:01.000Z flow head1 7
2027-01-08T07:12:01.500Z flow head1 7
2027-01-08T07:12:02.000Z flow head1 7
2027-01-08T07:12:02.500Z flow head1 7
2027-01-08T07:12:03.000Z flow head1 7
2027-01-08T07:12:03.500Z flow head1 1
2027-01-08T07:12:04.000Z flow head1 2
2027-01-08T07:12:04.500Z flow head1 2
2027-01-08T07:12:05.000Z flow head1 2
2027-01-08T07:12:05.500Z flow head1 1
2027-01-08T07:12:06.000Z flow head1 2
2027-01-08T07:12:06.500Z flow head1 2
2027-01-08T07:12:07.000Z flow head1 2
2027-01-08T07:12:07.500Z flow head1 2
2027-01-08T07:12:08.000Z flow head1 1
2027-01-08T07:12:08.500Z flow head1 2
2027-01-08T07:12:09.000Z flow head1 2
2027-01-08T07:12:09.500Z flow head1 2
2027-01-08T07:12:10.000Z flow head1 2
2027-01-08T07:12:10.000Z temp head1 92.4
2027-01-08T07:12:10.500Z flow head1 1
2027-01-08T07:12:11.000Z flow head1 2
2027-01-08T07:12:11.500Z flow head1 2
2027-01-08T07:12:12.000Z flow head1 2
2027-01-08T07:12:12.500Z flow head1 2
2027-01-08T07:12:13.000Z flow head1 1
2027-01-08T07:12:13.500Z flow head1 2
2027-01-08T07:12:14.000Z flow head1 2
2027-01-08T07:12:14.500Z flow head1 2
2027-01-08T07:12:15.000Z flow head1 2
2027-01-08T07:12:15.500Z flow head1 1
2027-01-08T07:12:16.000Z flow head1 2
2027-01-08T07:12:16.500Z flow head1 2
2027-01-08T07:12:17.000Z flow head1 2
2027-01-08T07:12:17.500Z flow head1 1
2027-01-08T07:12:18.000Z flow head1 2
2027-01-08T07:12:18.500Z flow head1 2
2027-01-08T07:12:19.000Z flow head1 2
2027-01-08T07:12:19.500Z flow head1 2
2027-01-08T07:12:20.000Z flow head1 1
2027-01-08T07:12:20.500Z flow head1 2
2027-01-08T07:12:21.000Z flow head1 2
2027-01-08T07:12:21.500Z flow head1 2
2027-01-08T07:12:22.000Z flow head1 2
2027-01-08T07:12:22.500Z flow head1 1
2027-01-08T07:12:23.000Z flow head1 2
2027-01-08T07:12:23.500Z flow head1 2
2027-01-08T07:12:24.000Z flow head1 2
2027-01-08T07:12:24.500Z flow head1 2
2027-01-08T07:12:25.000Z flow head1 1
2027-01-08T07:12:25.500Z flow head1 2
2027-01-08T07:12:26.000Z flow head1 2
2027-01-08T07:12:26.500Z flow head1 2
2027-01-08T07:12:27.000Z flow head1 2
2027-01-08T07:12:27.000Z valve head1 closed
2027-01-08T07:12:27.000Z pump off
2027-01-08T07:14:00.000Z valve head1 open
2027-01-08T07:14:00.000Z pump on
2027-01-08T07:14:00.500Z flow head1 7
2027-01-08T07:14:01.000Z flow head1 7
2027-01-08T07:14:01.500Z flow head1 7
2027-01-08T07:14:02.000Z flow head1 7
2027-01-08T07:14:02.500Z flow head1 7
2027-01-08T07:14:03.000Z flow head1 7
2027-01-08T07:14:03.500Z flow head1 1
2027-01-08T07:14:04.000Z flow head1 1
2027-01-08T07:14:04.500Z flow head1 1
2027-01-08T07:14:05.000Z flow head1 1
2027-01-08T07:14:05.500Z flow head1 1
2027-01-08T07:14:06.000Z flow head1 1
2027-01-08T07:14:06.500Z flow head1 1
2027-01-08T07:14:07.000Z flow head1 1
2027-01-08T07:14:07.500Z flow head1 1
2027-01-08T07:14:08.000Z flow head1 1
2027-01-08T07:14:08.500Z flow head1 1
2027-01-08T07:14:09.000Z flow head1 1
2027-01-08T07:14:09.500Z flow head1 1
2027-01-08T07:14:10.000Z flow head1 1
2027-01-08T07:14:10.000Z temp head1 92.8
2027-01-08T07:14:10.500Z flow head1 1
2027-01-08T07:14:11.000Z flow head1 1
2027-01-08T07:14:11.500Z flow head1 1
2027-01-08T07:14:12.000Z flow head1 1
2027-01-08T07:14:12.500Z flow head1 1
2027-01-08T07:14:13.000Z flow head1 1
2027-01-08T07:14:13.500Z flow head1 1
2027-01-08T07:14:14.000Z flow head1 1
2027-01-08T07:14:14.500Z flow head1 1
2027-01-08T07:14:15.000Z flow head1 1
2027-01-08T07:14:15.500Z flow head1 1
2027-01-08T07:14:16.000Z flow head1 1
2027-01-08T07:14:16.500Z flow head1 1
2027-01-08T07:14:17.000Z flow head1 1
2027-01-08T07:14:17.500Z flow head1 1
2027-01-08T07:14:18.000Z flow head1 1
2027-01-08T07:14:18.500Z flow head1 1
2027-01-08T07:14:19.000Z flow head1 1
2027-01-08T07:14:19.500Z flow head1 1
2027-01-08T07:14:20.000Z flow head1 1
2027-01-08T07:14:20.500Z flow head1 1
2027-01-08T07:14:21.000Z flow head1 1
2027-01-08T07:14:21.500Z flow head1 1
2027-01-08T07:14:22.000Z flow head1 1
2027-01-08T07:14:22.500Z flow head1 1
2027-01-08T07:14:23.000Z flow head1 1
2027-01-08T07:14:23.500Z flow head1 1
2027-01-08T07:14:24.000Z flow head1 1
2027-01-08T07:14:24.000Z valve head1 closed
2027-01-08T07:14:24.000Z pump off
2027-01-08T07:16:00.000Z valve head1 open
2027-01-08T07:16:00.000Z pump on
2027-01-08T07:16:00.500Z flow head1 7
2027-01-08T07:16:01.000Z flow head1 7
2027-01-08T07:16:01.500Z flow head1 7
2027-01-08T07:16:02.000Z flow head1 7
2027-01-08T07:16:02.500Z flow head1 7
2027-01-08T07:16:03.000Z flow head1 7
2027-01-08T07:16:03.500Z flow head1 1
2027-01-08T07:16:04.000Z flow head1 1
2027-01-08T07:16:04.500Z flow head1 2
2027-01-08T07:16:05.000Z flow head1 1
2027-01-08T07:16:05.500Z flow head1 2
2027-01-08T07:16:06.000Z flow head1 1
2027-01-08T07:16:06.500Z flow head1 2
2027-01-08T07:16:07.000Z flow head1 1
2027-01-08T07:16:07.500Z flow head1 1
2027-01-08T07:16:08.000Z flow head1 2
2027-01-08T07:16:08.000Z valve refill open
2027-01-08T07:16:08.500Z flow head1 1
2027-01-08T07:16:09.000Z flow head1 2
2027-01-08T07:16:09.500Z flow head1 1
2027-01-08T07:16:10.000Z flow head1 2
2027-01-08T07:16:10.000Z temp head1 92.4
2027-01-08T07:16:10.500Z flow head1 1
2027-01-08T07:16:11.000Z flow head1 1
2027-01-08T07:16:11.500Z flow head1 2
2027-01-08T07:16:12.000Z flow head1 1
2027-01-08T07:16:12.500Z flow head1 2
2027-01-08T07:16:13.000Z flow head1 1
2027-01-08T07:16:13.500Z flow head1 2
2027-01-08T07:16:14.000Z flow head1 1
2027-01-08T07:16:14.500Z flow head1 1
2027-01-08T07:16:15.000Z flow head1 2
2027-01-08T07:16:15.500Z flow head1 1
2027-01-08T07:16:16.000Z flow head1 2
2027-01-08T07:16:16.000Z valve refill closed
2027-01-08T07:16:16.500Z flow head1 1
2027-01-08T07:16:17.000Z flow head1 2
2027-01-08T07:16:17.500Z flow head1 1
2027-01-08T07:16:18.000Z flow head1 2
2027-01-08T07:16:18.500Z flow head1 1
2027-01-08T07:16:19.000Z flow head1 1
2027-01-08T07:16:19.500Z flow head1 2
2027-01-08T07:16:20.000Z flow head1 1
2027-01-08T07:16:20.500Z flow head1 2
2027-01-08T07:16:21.000Z flow head1 1
2027-01-08T07:16:21.500Z flow head1 2
2027-01-08T07:16:22.000Z flow head1 1
2027-01-08T07:16:22.500Z flow head1 1
2027-01-08T07:16:23.000Z flow head1 2
2027-01-08T07:16:23.500Z flow head1 1
2027-01-08T07:16:24.000Z flow head1 2
2027-01-08T07:16:24.500Z flow head1 1
2027-01-08T07:16:25.000Z flow head1 2
2027-01-08T07:16:25.500Z flow head1 1
2027-01-08T07:16:26.000Z flow head1 1
2027-01-08T07:16:26.500Z flow head1 2
2027-01-08T07:16:27.000Z flow head1 1
2027-01-08T07:16:27.500Z flow head1 2
2027-01-08T07:16:28.000Z flow head1 1
2027-01-08T07:16:28.500Z flow head1 2
2027-01-08T07:16:29.000Z flow head1 1
2027-01-08T07:16:29.500Z flow head1 1
2027-01-08T07:16:30.000Z flow head1 2
2027-01-08T07:16:30.500Z flow head1 1
2027-01-08T07:16:31.000Z flow head1 2
2027-01-08T07:16:31.500Z flow head1 1
2027-01-08T07:16:32.000Z flow head1 2
2027-01-08T07:16:32.500Z flow head1 1
2027-01-08T07:16:33.000Z flow head1 2
2027-01-08T07:16:33.000Z valve head1 closed
2027-01-08T07:16:33.000Z pump off
2027-01-08T07:18:00.000Z valve head1 open
2027-01-08T07:18:00.000Z pump on
2027-01-08T07:18:00.500Z flow head1 7
2027-01-08T07:18:01.000Z flow head1 7
2027-01-08T07:18:01.500Z flow head1 7
2027-01-08T07:18:02.000Z flow head1 7
2027-01-08T07:18:02.500Z flow head1 7
2027-01-08T07:18:03.000Z flow head1 7
2027-01-08T07:18:03.500Z flow head1 1
2027-01-08T07:18:04.000Z flow head1 1
2027-01-08T07:18:04.500Z flow head1 1
2027-01-08T07:18:05.000Z flow head1 1
2027-01-08T07:18:05.000Z valve wand1 open
2027-01-08T07:18:05.500Z flow head1 1
2027-01-08T07:18:06.000Z flow head1 1
2027-01-08T07:18:06.500Z flow head1 1
2027-01-08T07:18:07.000Z flow head1 1
2027-01-08T07:18:07.500Z flow head1 1
2027-01-08T07:18:08.000Z flow head1 1
2027-01-08T07:18:08.500Z flow head1 1
2027-01-08T07:18:09.000Z flow head1 1
2027-01-08T07:18:09.500Z flow head1 1
2027-01-08T07:18:10.000Z flow head1 1
2027-01-08T07:18:10.500Z flow head1 1
2027-01-08T07:18:11.000Z flow head1 1
2027-01-08T07:18:11.500Z flow head1 1
2027-01-08T07:18:12.000Z flow head1 1
2027-01-08T07:18:12.500Z flow head1 1
2027-01-08T07:18:13.000Z flow head1 2
2027-01-08T07:18:13.500Z flow head1 1
2027-01-08T07:18:14.000Z flow head1 1
2027-01-08T07:18:14.500Z flow head1 1
2027-01-08T07:18:15.000Z flow head1 1
2027-01-08T07:18:15.500Z flow head1 1
2027-01-08T07:18:16.000Z flow head1 1
2027-01-08T07:18:16.500Z flow head1 1
2027-01-08T07:18:17.000Z flow head1 1
2027-01-08T07:18:17.500Z flow head1 1
2027-01-08T07:18:18.000Z flow head1 1
2027-01-08T07:18:18.500Z flow head1 1
2027-01-08T07:18:19.000Z flow head1 1
2027-01-08T07:18:19.500Z flow head1 1
2027-01-08T07:18:20.000Z flow head1 1
2027-01-08T07:18:20.000Z valve wand1 closed
2027-01-08T07:18:20.500Z flow head1 1
2027-01-08T07:18:21.000Z flow head1 1
2027-01-08T07:18:21.500Z flow head1 1
2027-01-08T07:18:22.000Z flow head1 1
2027-01-08T07:18:22.500Z flow head1 1
2027-01-08T07:18:23.000Z flow head1 2
2027-01-08T07:18:23.000Z valve head1 closed
2027-01-08T07:18:23.000Z pump off
