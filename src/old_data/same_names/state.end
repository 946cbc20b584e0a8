
3659747953 7523 10 2 5183
