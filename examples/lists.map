find<User>	find<User>	8
find<File>	find<User>	8
find<Job>	find<User>	16
find<Tag>	find<Tag>	-
swap<User>	swap<User>	-
swap<File>	swap<File>	-
swap<Job>	swap<File>	-
matches<User>	matches<User>	8
matches<File>	matches<User>	8
matches<Job>	matches<User>	16
matches<Tag>	matches<Tag>	-
