# A script sources this from the package's folder. It moves to a new, empty program that imports the
# package, and removes that when the script ends. $package is the folder that it left.
package=$PWD
program=$(mktemp -d)
trap 'rm -rf "$program"' EXIT
cd "$program"
stet new . tool empty
stet add "$package" local/tinywindow
rm -f src/main.tests
