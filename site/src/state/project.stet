// The shot that's being worked on.
import ../example/example

pub var shot = example.hello_frog()
