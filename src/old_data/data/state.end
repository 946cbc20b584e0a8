
3182203943 30677 57 2 5036
