# Relevance Behind the Clicks
A Stet package that separates an item's appeal from the advantage of its position, using logs of
displayed lists and clicks, and says where the logs can't tell them apart.
