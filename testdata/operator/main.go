package main

import (
	"os"

	"example.com/operator/controller"
)

func main() {
	stable, canary := controller.New("stable"), controller.ForCanary()
	for _, key := range os.Args[1:] {
		stable.Reconcile(key)
		canary.Reconcile(key)
	}
}
