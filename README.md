# twoway
A one-to-one map that can be searched from either side, for programs that pair names with codes.
