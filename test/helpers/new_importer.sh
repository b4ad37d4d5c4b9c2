# A script sources this from the package's folder. It's then in a new, empty program that has added
# the package as local/twoway, and that's deleted when the script ends.
package=$PWD
folder=$(mktemp -d)
trap 'rm -rf "$folder"' EXIT
cd "$folder"
stet new user tool empty
cd user
stet add "$package" local/twoway
rm -f src/*.tests
